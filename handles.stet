// Passes messages that contain resource handles between simulated processes. README.md has an
// example, and src/kernel.stet is the place to start reading.

pub module

import ./src/channels
import ./src/handle_table
import ./src/kernel
import ./src/layout
import ./src/message
import ./src/processes
import ./src/received
import ./src/refusal
import ./src/rights

pub type Kernel<R: Owned> = kernel.Kernel<R>
pub type Process = processes.Process
pub type Handle = handle_table.Handle

pub type Message = message.Message
pub type Entry = message.Entry
pub type Transfer = message.Transfer
pub type Received = received.Received

pub const handle_size: Int = message.handle_size

pub type Layout = layout.Layout
pub type Field = layout.Field

pub const anywhere: Layout = layout.anywhere

pub type Capacity = channels.Capacity
pub type Status = channels.Status

pub type Refusal = refusal.Refusal
pub type Reason = refusal.Reason

pub type CustomRight = rights.CustomRight

pub type Rights = rights.Rights

pub const no_rights: Rights = rights.no_rights
pub const all_rights: Rights = rights.all_rights
pub const may_transfer: Rights = rights.may_transfer
pub const may_duplicate: Rights = rights.may_duplicate
pub const may_read: Rights = rights.may_read
pub const may_write: Rights = rights.may_write
