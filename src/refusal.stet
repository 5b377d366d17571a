// The one way that a call of this package fails. A call that's refused has changed nothing.

pub module

pub table Reason     | description: Str {
  no_such_process    | "the process isn't running"
  bad_handle         | "the process doesn't hold the handle"
  missing_rights     | "the handle lacks a right that's needed"
  table_full         | "the process has reached its limit of handles"
  too_many_resources | "2^32 resources are open already"
  out_of_bounds      | "the place is outside the message"
  out_of_order       | "the handle starts before the previous one ends"
  not_a_handle       | "the bytes don't hold the handle's number"
  splits_handle      | "the slice would cut a handle in two"
  bad_slot           | "the slot holds neither a handle nor zeros"
  wrong_kind         | "the handle names another kind of resource"
  closed             | "the channel's other end is closed"
  queue_full         | "the channel has reached its limit of messages"
  loop               | "the end would wait in its own queue"
  empty              | "no message is waiting"
}

// If one place in a message is at fault, offset says which.
pub data Refusal { reason: Reason, offset: Int? = none }

Refusal is Shown {
  fn text(self) -> Text {
    offset = @offset else return @reason.description
    "at offset {offset}, {@reason.description}"
  }
}
