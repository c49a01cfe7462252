// A rough record of what some texts have in them. It tells cheaply that a run of characters is in
// none of them. It may let other runs through too, but never stops one that's there.

import bitset { BitSet }
import ./disclosure { has_run }
import ./telling_rule { shortest_distinctive_number }

// A run is known by its first few characters. The more there are, the fewer runs get through by
// chance, but the shortest run that's sieved is a whole number of this length.
const start_size = shortest_distinctive_number

// With texts as long as a typical case reference, about one run in twenty gets through by chance.
const slots_per_text = 256
const spare_slots = 65536

type SlotCount = Int where it > 0

pub type Sieve { starts: BitSet, slot_count: SlotCount }

// `text_count` is about how many texts will be added. It only affects what gets through by chance.
pub fn Sieve.new(text_count: Size) -> Sieve {
  Sieve { starts: BitSet(), slot_count: text_count * slots_per_text + spare_slots }
}

// Whether every run of the text gets through.
pub spec fn Sieve.covers(self, text: [Char]) -> Bool {
  every at in 0..=text.size - start_size {
    @starts.has(slot_of(text[at..at + start_size], @slot_count))
  }
}

pub fn Sieve.add(edit self, text: [Char]) {
  claim @covers(text)
  claim every other: [Char] {
    if (old self).covers(other) { @covers(other) }
  }

  for at in 0..text.size - start_size + 1 {
    @starts.add(slot_of(text[at..at + start_size], @slot_count))
  }
}

pub fn Sieve.lets_through(self, run: [Char]) -> Bool {
  require run.size >= start_size

  claim every text: [Char] {
    if @covers(text) and has_run(text, run) { result }
  }

  @starts.has(slot_of(run[..start_size], @slot_count))
}

fn slot_of(start: [Char], slot_count: SlotCount) -> Size {
  var hash: u64 = 0
  for c in start { hash = (hash +% u64(Int(c))) *% 0x9e3779b97f4a7c15 }
  Int(hash >> 16) % slot_count
}

test "runs that were added get through, and few others do" {
  var sieve = Sieve(1000)
  for n in 0..1000 { sieve.add("#{n.zero_pad(6)}##".char_list()) }

  for n in 0..1000 { expect sieve.lets_through("{n.zero_pad(6)}##".char_list()) }
  others = List.filled_by(1000, n => (1000 + n).zero_pad(6).char_list())
  expect others.count(run => sieve.lets_through(run)) <= 1000 / 20
}
