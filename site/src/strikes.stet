// The numbers that the player has struck out of each ticket's list.
import json { Json }
import ./arithmetic { Number }
import ./clue { Ticket }

// Enough for a bit for each number up to the largest, 9999.
const most_bytes = 9999 / 8 + 1

// A bit for each number, since one press can strike thousands, and 100 raffles have to fit in the
// browser's storage. The last byte is never zero, so the same strikes always compare as equal.
type Bits = List<u8> where 1 <= it.size <= most_bytes and it[it.size - 1] != 0

fn bit_for(number: Number) -> u8 { u8(1) << (number % 8) }

fn has_bit_for(bits: [u8], number: Number) -> Bool {
  number / 8 < bits.size and (bits[number / 8] & bit_for(number)) != 0
}

// A ticket that has no strikes has no entry.
pub type Strikes { struck: Map<Ticket, Bits> = Map() }
pub Strikes is Json { omits_defaults = true }

pub fn Strikes.new() -> Strikes {
  claim result.is_empty()

  Strikes {}
}

pub fn Strikes.has(self, ticket: Ticket, number: Number) -> Bool {
  @struck.get(ticket) is some(bits) and has_bit_for(bits, number)
}

pub fn Strikes.has_any(self, ticket: Ticket) -> Bool { @struck.has(ticket) }

pub fn Strikes.is_empty(self) -> Bool { @struck.is_empty() }

pub fn Strikes.are_same_for(self, ticket: Ticket, other: Strikes) -> Bool {
  claim if result {
    every number: Number { @has(ticket, number) == other.has(ticket, number) }
  }

  @struck.get(ticket) == other.struck.get(ticket)
}

pub fn Strikes.tickets(self) -> List<Ticket> { @struck.keys() }

pub fn Strikes.strike(edit self, ticket: Ticket, numbers: [Number]) {
  claim every other: Ticket {
    every number: Number {
      @has(other, number) == (old @has(other, number) or (other == ticket and numbers.has(number)))
    }
  }

  var bits = @bits_of(ticket)
  for at, number in numbers {
    invariant bits.size == most_bytes and every it: Number {
      has_bit_for(bits, it) == (@has(ticket, it) or numbers[..at].has(it))
    }

    bits[number / 8] |= bit_for(number)
  }

  @put(ticket, bits)
}

// Strikes a number out, or brings it back.
pub fn Strikes.toggle(edit self, ticket: Ticket, toggled: Number) {
  claim every other: Ticket {
    every number: Number {
      @has(other, number) == (old @has(other, number) != (other == ticket and number == toggled))
    }
  }

  var bits = @bits_of(ticket)
  bits[toggled / 8] ^= bit_for(toggled)
  @put(ticket, bits)
}

pub fn Strikes.bring_back(edit self, ticket: Ticket) {
  claim every other: Ticket {
    every number: Number {
      @has(other, number) == (old @has(other, number) and other != ticket)
    }
  }

  _ = @struck.swap_remove(ticket)
}

// A ticket's bits, with room for every number.
fn Strikes.bits_of(self, ticket: Ticket) -> List<u8> {
  var bits: List<u8> = if @struck.get(ticket) is some(struck) { copy struck } else { [] }
  bits.grow_by(most_bytes - bits.size, 0)
  bits
}

fn Strikes.put(edit self, ticket: Ticket, bits: [u8]) {
  last = bits.find_last_where(byte => byte != 0) else return @bring_back(ticket)
  @struck[ticket] = bits[..=last].list()
}
