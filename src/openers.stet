// Says which bytes a stack's output could stand for, by its first byte. The search in faults.stet
// then tries just those at each place, and not all 256.

import ./code { Code }
import ./proofs/stack { through }

// For each byte, those whose output begins with it.
pub type Openers { lists: List<List<u8>> } where lists.size == 256

pub fn Openers.new(code: Code) -> Openers {
  proved require every spelling in code.spellings { spelling.size > 0 }
  claim every byte: u8 { result.has([code], byte) }

  var lists = List.filled(256, List<u8>())
  for byte, spelling in code.spellings { lists[spelling[0]].push(u8(byte)) }

  Openers { lists }
}

// Returns the openers of the stack that has these layers and then `outer`'s.
pub fn Openers.then(self, outer: Openers) -> Openers {
  claim result.joins(self, outer)

  Openers { lists: outer.lists.map(middles => middles.flat_map(middle => @lists[middle])) }
}

pub fn Openers.starting_with(self, first: u8) -> [u8] { @lists[first] }

// The rest of this file is only for the proofs.

// The byte is listed under the first of its output.
pub spec fn Openers.has(self, codes: [Code], byte: u8) -> Bool {
  output = through(codes, [byte])
  output.size > 0 and @lists[output[0]].has(byte)
}

pub spec fn Openers.joins(self, inner: Openers, outer: Openers) -> Bool {
  every first: u8, middle: u8, byte: u8 {
    if outer.lists[first].has(middle) and inner.lists[middle].has(byte) { @lists[first].has(byte) }
  }
}

pub proof fn openers_join(
  both: Openers,
  inner: Openers,
  outer: Openers,
  inner_codes: [Code],
  outer_codes: [Code],
  byte: u8,
) {
  require both.joins(inner, outer), inner.has(inner_codes, byte)
  require every middle: u8 { outer.has(outer_codes, middle) }
  claim both.has(inner_codes + outer_codes, byte)

  stack.through_both(inner_codes, outer_codes, [byte])
  middles = through(inner_codes, [byte])
  prove middles == [middles[0]] + middles[1..], outer.has(outer_codes, middles[0])
  stack.through_joins(outer_codes, [middles[0]], middles[1..])
}
