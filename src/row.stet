// One place in a process's table. It's either open, and holds a handle, or else vacant.

import ./handle_table { Serial }
import ./rights { Rights, no_rights }

// A variant would say the same, but this takes only 24 bytes. In an open row, stamp is the handle's
// serial, which is above 0, and link is its resource's id. In a vacant one, stamp is 0 minus its
// depth, and link is the next vacant row. Only this file knows that.
internal type Row { stamp: Int, internal readonly rights: Rights, link: u32, internal span: Span }

// The indexes around an open row at which no other is open, so the next open one is at end. This
// links the open rows in order, and lets a listing jump over the rest. A row that's freed keeps its
// span, which is right again when it's reused, since all that were freed after it go first.
internal data Span { start: u32, end: u32 }

// The table's code and its claims both read a row by the methods below, so these two constructors
// claim what those have to return.
internal fn Row.open(serial: Serial, rights: Rights, resource: u32, span: Span) -> Row {
  claim result.is_open() and result.serial() == serial and result.resource() == resource

  Row { stamp: serial, rights, link: resource, span }
}

internal fn Row.vacant(depth: u32, next_vacant: u32, span: Span) -> Row {
  claim not result.is_open() and result.depth() == depth and result.next_vacant() == next_vacant

  Row { stamp: -Int(depth), rights: no_rights, link: next_vacant, span }
}

internal fn Row.is_open(self) -> Bool { @stamp > 0 }

// Whether it's open, and its handle has this serial and these rights.
internal fn Row.matches(self, serial: Serial, rights: Rights) -> Bool {
  @stamp == serial and @rights == rights
}

internal fn Row.serial(self) -> Serial {
  proved require @is_open()

  @stamp
}

// The id of the resource that its handle names.
internal fn Row.resource(self) -> u32 {
  proved require @is_open()

  @link
}

// The index of the row that will be reused after this one.
internal fn Row.next_vacant(self) -> u32 {
  proved require not @is_open()

  @link
}

// How many other rows were vacant when this one was freed. No code reads it. It tells the proofs
// which of two vacant rows will be reused first, namely the deeper. From that they show that the
// chain of vacant rows has no cycle, and that a row's span will be right when it's reused.
internal spec fn Row.depth(self) -> Int {
  require not @is_open()

  -@stamp
}

internal spec fn Row.with_span(self, span: Span) -> Row { Row { ..self, span } }
