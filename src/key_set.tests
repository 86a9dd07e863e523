import random

test "it agrees with a list, as it grows" (seed: u64) {
  var rng = random.new(seed), set = KeySet.new<2>(), expected = List<Key<2>>()
  for _ in 0..600 {
    key = Key<2> { words: [u64(rng.below(20)), u64(rng.below(20))] }
    expect set.find(key, key_hash(key)) == expected.find(key)
    match set.glance(key_hash(key)) {
      (true, _) => expect not expected.has(key)
      (false, _) => if set.is_at_home(key, key_hash(key)) { expect expected.has(key) }
    }

    expected.push_unique(key)
    expect set.add(key, key_hash(key)) == expected.find(key)
  }

  expect set.range(0, set.size()) == expected
}

test "keys keep their numbers after earlier ones are dropped" {
  var set = KeySet.new<1>()
  keys = List.filled_by(2000, i => Key<1> { words: [u64(i)] })
  for number, key in keys {
    expect set.add(key, key_hash(key)) == number
    set.forget_before(max(number - 50, 0))
    for earlier in max(number - 50, 0)..=number {
      expect set.find(keys[earlier], key_hash(keys[earlier])) == earlier
    }
  }

  expect set.keys.size < 1000 and set.range(1950, 2000) == keys[1950..]
}

test "a large table still finds every key" {
  var set = KeySet.new<1>()
  keys = List.filled_by(140_000, i => Key<1> { words: [u64(i)] })
  for key in keys { _ = set.add(key, key_hash(key)) }
  expect set.slot_bits > small_slot_bits
  for number, key in keys { expect set.find(key, key_hash(key)) == number }
}

test "a probe goes on from the last slot to the first" {
  var set = KeySet.new<1>()
  keys = List.filled_by(9999, i => Key<1> { words: [u64(i)] })
  clashing = keys.filter(key => set.home(key_hash(key)) == set.slots.size - 1)
  for number, key in clashing[..3] { expect set.add(key, key_hash(key)) == number }
  expect clashing[..4].map(key => set.find(key, key_hash(key))) == [0, 1, 2, none]
}

test "weights add up as keys do" (first: [u64; 3], second: [u64; 3]) {
  (a, b) = (Key<3> { words: first }, Key<3> { words: second })
  expect weight(a.plus(b)) == weight(a) +% weight(b)
}
