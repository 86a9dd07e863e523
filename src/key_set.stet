// Keys, numbered in the order that they were added, with a hash table to find them by.
//
// The table has linear probing. A slot holds a key's place in the list and some bits of its hash,
// so the table stays small however long the keys are, and a miss seldom reads a key.
//
// The claims say that a key is never taken for another, which could make a search miss a position.
// That the table finds every key that it has is only tested.
import ./packing { Key }

const first_slot_bits = 8
const place_bits = 48
const place_mask = (u64(1) << place_bits) - 1
const vacant: u64 = 0

// Rebuilding a table that fits in the cache costs more than its memory does.
const small_slot_bits = 17

// At most half of the slots are full. `keys[0]` is the key whose number is `first`.
pub type KeySet<n> {
  keys: List<Key<n>>,
  slots: List<u64>,
  slot_bits: SlotBits,
  first: Size = 0,
  first_needed: Size = 0,
  // This includes those that were dropped.
  pub readonly all: ProofOnly<List<Key<n>>> = proof_only([]),
}
  claim @all.size == @first + @keys.size, every place, key in @keys { @all[@first + place] == key }

type SlotBits = Int where first_slot_bits <= it <= place_bits

pub fn KeySet.new<n>() -> KeySet<n> {
  claim result.all.is_empty()

  KeySet { keys: [], slots: List.filled(1 << first_slot_bits, vacant), slot_bits: first_slot_bits }
}

// Returns how many keys have been added.
pub inline fn KeySet.size(self) -> Size {
  claim result == @all.size

  @first + @keys.size
}

pub inline fn KeySet.range(self, start: Size, end: Size) -> [Key<n>] {
  claim start <= end <= @all.size, result == @all[start..end]

  @keys[start - @first..end - @first]
}

// Lets the set drop the keys with lower numbers, when it next needs room.
pub fn KeySet.forget_before(edit self, number: Size) { @first_needed = number }

// The weight of a sum of keys is the sum of their weights, so a neighbor's takes one addition.
pub inline fn weight<n>(key: Key<n>) -> u64 {
  var total = u64(0), factor: u64 = 0xbf58_476d_1ce4_e5b9
  for i in 0..n {
    total = total +% key.words[i] *% factor
    factor = (factor.rotate_left(29) *% 0x9e37_79b9_7f4a_7c15) | 1
  }

  total
}

// Keys differ by small steps in a few fields, and their weights alone would leave them in clumps.
pub inline fn hash_of(weight: u64) -> u64 { (weight ^ (weight >> 32)) *% 0x94d0_49bb_1331_11eb }

pub inline fn key_hash<n>(key: Key<n>) -> u64 { hash_of(weight(key)) }

inline fn KeySet.home(self, hash: u64) -> Int { Int(hash >> (64 - @slot_bits)) }

// Its lowest bit is set, so that no full slot looks vacant.
inline fn tag_of(hash: u64) -> u64 { ((hash >> 16) | 1) <<% place_bits }

// Returns the key's slot, or else the vacant one that it would go in.
inline fn KeySet.slot_for(self, key: Key<n>, hash: u64) -> Int {
  claim 0 <= result < @slots.size
  claim @slots[result] == vacant or @keys.get(Int(@slots[result] & place_mask)) == key

  var at = @home(hash)
  loop {
    slot = @slots[at]
    if slot == vacant { return at }
    if slot & ~place_mask == tag_of(hash) and @keys[Int(slot & place_mask)].is_same(key) {
      return at
    }

    at = (at + 1) & (@slots.size - 1)
  }
}

// Starts loading a slot, for a lookup that will follow soon.
pub inline fn KeySet.prefetch(self, hash: u64) { @slots.prefetch(@home(hash)) }

// Starts loading the key in a slot, some time after `prefetch`.
pub inline fn KeySet.prefetch_key(self, hash: u64) {
  @keys.prefetch(Int(@slots[@home(hash)] & place_mask))
}

// Returns the key's number.
pub inline fn KeySet.find(self, key: Key<n>, hash: u64) -> Int? {
  claim if result is some(number) { @all.get(number) == key }

  slot = @slots[@slot_for(key, hash)]
  if slot == vacant { none } else { @first + Int(slot & place_mask) }
}

// Says whether the hash's home slot is vacant, and whether its key seems to have that hash.
pub inline fn KeySet.glance(self, hash: u64) -> (Bool, Bool) {
  slot = @slots[@home(hash)]
  @keys.prefetch(Int(slot & place_mask))
  (slot == vacant, slot & ~place_mask == tag_of(hash))
}

// The home slot mustn't be vacant.
pub inline fn KeySet.is_at_home(self, key: Key<n>, hash: u64) -> Bool {
  claim if result { @all.has(key) }

  @keys[Int(@slots[@home(hash)] & place_mask)].is_same(key)
}

// Returns the key's number, which is the old size if the key is new.
pub inline fn KeySet.add(edit self, key: Key<n>, hash: u64) -> Int {
  claim @all.get(result) == key
  claim @all == if result == old @all.size { old @all + [key] } else { old @all }

  at = @slot_for(key, hash)
  if @slots[at] != vacant { return @first + Int(@slots[at] & place_mask) }
  @slots[at] = tag_of(hash) | u64(@keys.size)
  @keys.push(key)
  @all = proof_only(@all + [key])
  if 2 * @keys.size > @slots.size { @make_room() }
  @size() - 1
}

fn KeySet.make_room(edit self) {
  @keys.remove_range(0, @first_needed - @first)
  @first = @first_needed
  if @slot_bits < small_slot_bits {
    @slot_bits += 3
  } else if 4 * @keys.size > @slots.size {
    @slot_bits += 1
  }

  @slots = []  // The old table goes before the new one comes.
  @slots = List.filled(1 << @slot_bits, vacant)
  for place, key in @keys {
    if @keys.get(place + 16) is some(later) { @prefetch(key_hash(later)) }
    var at = @home(key_hash(key))
    while @slots[at] != vacant { at = (at + 1) & (@slots.size - 1) }
    @slots[at] = tag_of(key_hash(key)) | u64(place)
  }
}
