#!/bin/sh
# Checks that the compiler refuses two mistakes that no run could catch.
set -eu
mkdir -p tmp
file=tmp/misuse.stet
trap 'rm -f "$file"' EXIT

# Puts a line in a small program, and prints what the compiler makes of it.
check() {
  cat > "$file" <<END
import handles { Kernel, Message, anywhere }
import tasks

fn main() {
  var kernel = Kernel<Int>.new(), message = Message {}
  ann = kernel.spawn()
  received = kernel.deliver(ann, edit message, ann, anywhere)
  $1
  _ = kernel.spawn()
}
END
  stet check "$file" 2>&1 || true
}

expect() {
  report=$(check "$1")
  echo "$report" | grep -q "$2" || { echo "expected '$2' for: $1"; echo "$report"; exit 1; }
}

expect 'kernel.discard(received)' 'check: passed'
expect '_ = received.bytes.size' 'error: not-finished'
expect '_ = tasks.isolated(() => received.bytes.size) catch _ { 0 }' 'error: not-finished'
expect 'var twin = copy kernel; twin.discard(received)' "can't be copied"
