// A Bloom filter of event ids. It may match an id that was never put in it, but it never fails to
// match one that was.
import bitset { BitSet }
import splitmix
import ./events { Id }

// 10 bits make about 1% of matches mistaken. With none, the filter matches every id.
pub type BitsPerEvent = Int where 0 <= it <= 64

pub type Filter { bits: BitSet, bit_count: Size, probe_count: Size } where bit_count > 0

pub fn Filter.of(ids: [Id], bits_per_event: BitsPerEvent) -> Filter {
  claim every id in ids { result.matches(id) }

  // The fewest mistakes come from ln 2 probes for each bit.
  probe_count = (bits_per_event * 693 + 500) / 1000
  bit_count = max(ids.size * bits_per_event, 1).round_up(8)
  var bits = BitSet()
  for id in ids {
    for probe in 0..probe_count { bits.add(bit_for(id, probe, bit_count)) }
  }

  Filter { bits, bit_count, probe_count }
}

pub fn Filter.matches(self, id: Id) -> Bool {
  claim never panics

  for probe in 0..@probe_count {
    if not @bits.has(bit_for(id, probe, @bit_count)) { return false }
  }

  true
}

pub fn Filter.byte_count(self) -> Int { @bit_count / 8 }

// Mixing each probe separately keeps the probes independent even in a filter of a few bytes, where
// stepping by a second hash would soon repeat itself.
fn bit_for(id: Id, probe: Size, bit_count: Size) -> Size {
  require bit_count > 0

  hash = id.digest.le64(0) else panic("a digest has 32 bytes")
  Int(splitmix.mix(hash +% u64(probe)) % u64(bit_count))
}
