// All that a kernel holds. A test can copy and compare this, as it can't a Kernel.
pub type Snapshot<R: Owned> { processes: Processes, pool: Pool<R> }

pub fn snapshot<R: Owned + Copy>(kernel: Kernel<R>) -> Snapshot<R> {
  Snapshot { processes: kernel.processes, pool: kernel.pool }
}
