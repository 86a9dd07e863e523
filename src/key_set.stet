// The set of positions that a search has reached. It's a hash table with linear probing that keeps
// the keys in its slots, so a lookup usually costs one cache miss, and that can be prefetched.
import ./packing { Key }

const first_slot_bits = 6

// At most half of the slots are full. A key's home is given by the top bits of its hash, so growing
// reads and writes both tables nearly in order.
pub type KeySet<n> { slots: List<Key<n>>, slot_bits: SlotBits, pub readonly size: Size }
type SlotBits = Int where first_slot_bits <= it <= 56

pub fn KeySet.new<n>() -> KeySet<n> { KeySet.with_slot_bits<n>(first_slot_bits) }

fn KeySet.with_slot_bits<n>(slot_bits: SlotBits) -> KeySet<n> {
  KeySet { slots: List.filled(1 << slot_bits, Key<n> { words: [0; n] }), slot_bits, size: 0 }
}

inline fn is_vacant<n>(slot: Key<n>) -> Bool { slot.words[0] == 0 }

// Keys differ by small steps in a few fields, and one multiplication would leave them in clumps.
inline fn hash<n>(key: Key<n>) -> u64 {
  var mixed = u64(0)
  for word in key.words {
    mixed = (mixed ^ word) *% 0xbf58_476d_1ce4_e5b9
    mixed ^= mixed >> 32
  }

  mixed *% 0x94d0_49bb_1331_11eb
}

inline fn KeySet.home(self, key: Key<n>) -> Int { Int(hash(key) >> (64 - @slot_bits)) }

// Returns the key's slot, or else the vacant one that it would go in.
inline fn KeySet.slot_for(self, key: Key<n>) -> Int {
  var slot = @home(key)
  while @slots[slot] != key and not is_vacant(@slots[slot]) {
    slot = (slot + 1) & (@slots.size - 1)
  }

  slot
}

// Starts loading the key's slot, for a `has` or an `add` that will follow soon.
pub inline fn KeySet.prefetch(self, key: Key<n>) { @slots.prefetch(@home(key)) }

pub inline fn KeySet.has(self, key: Key<n>) -> Bool { not is_vacant(@slots[@slot_for(key)]) }

// Returns whether the key is new.
pub inline fn KeySet.add(edit self, key: Key<n>) -> Bool {
  require not is_vacant(key)

  slot = @slot_for(key)
  if not is_vacant(@slots[slot]) { return false }
  @slots[slot] = key
  @size += 1
  if 2 * @size > @slots.size { @grow() }
  true
}

fn KeySet.grow(edit self) {
  var larger = KeySet.with_slot_bits<n>(@slot_bits + 1)
  for key in @slots {
    if not is_vacant(key) { larger.slots[larger.slot_for(key)] = key }
  }

  larger.size = @size
  self = larger
}
