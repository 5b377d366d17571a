// What a handle lets its holder do.

pub module

// A set of rights. The first four below belong to this package, and the rest to its user.
pub type Rights { bits: u32 }

Rights is Equal

const built_in_count = 4

// Numbers one of the rights that a user can define.
pub type CustomRight = Int where 0 <= it < 32 - built_in_count

pub const no_rights: Rights = Rights { bits: 0 }
pub const all_rights: Rights = Rights { bits: 0xffff_ffff }

// Lets a handle be sent in a message.
pub const may_transfer: Rights = Rights { bits: 1 << 0 }

// Lets a sender keep its own handle when it sends one.
pub const may_duplicate: Rights = Rights { bits: 1 << 1 }

pub const may_read: Rights = Rights { bits: 1 << 2 }
pub const may_write: Rights = Rights { bits: 1 << 3 }

// Returns a right whose meaning is up to the caller, such as mapping a file.
pub fn Rights.custom(number: CustomRight) -> Rights {
  claim result.bits == 16 << number

  Rights { bits: u32(1) << (built_in_count + number) }
}

pub fn Rights.plus(self, other: Rights) -> Rights {
  claim every bit in 0..32 { result.has_bit(bit) == (@has_bit(bit) or other.has_bit(bit)) } by bits

  Rights { bits: @bits | other.bits }
}

pub fn Rights.without(self, other: Rights) -> Rights {
  claim every bit in 0..32 {
    result.has_bit(bit) == (@has_bit(bit) and not other.has_bit(bit))
  } by bits

  Rights { bits: @bits & ~other.bits }
}

// Whether every one of the other's rights is in this set.
pub fn Rights.includes(self, other: Rights) -> Bool {
  claim result == every bit in 0..32 { (other.bits >> bit) & 1 <= (@bits >> bit) & 1 } by bits

  other.bits & ~@bits == 0
}

spec fn Rights.has_bit(self, bit: Int) -> Bool {
  require 0 <= bit < 32

  (@bits >> bit) & 1 == 1
}
