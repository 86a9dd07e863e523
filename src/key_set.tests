import random

test "it agrees with the built-in Set, as it grows" (seed: u64) {
  var rng = random.new(seed), set = KeySet.new<2>(), expected = Set<Key<2>>()
  for _ in 0..600 {
    key = Key<2> { words: [u64(2 * rng.below(20) + 1), u64(rng.below(20))] }
    is_new = not expected.has(key)
    expect set.has(key) != is_new
    expect set.add(key) == is_new
    expected.add(key)
  }

  expect set.size == expected.size
}

test "a probe goes on from the last slot to the first" {
  var set = KeySet.new<1>()
  keys = List.filled_by(999, i => Key<1> { words: [u64(2 * i + 1)] })
  clashing = keys.filter(key => set.home(key) == set.slots.size - 1)
  for key in clashing[..3] { expect set.add(key) }
  expect clashing[..3].all(key => set.has(key)) and not set.has(clashing[3])
}
