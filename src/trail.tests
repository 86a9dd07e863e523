import random

test "it gives back the choices, however far apart they and the parents are" (seed: u64) {
  var rng = random.new(seed), trail = Trail.new(), expected: List<List<Int>> = [[]]
  widest = [3, 257, 100_000][rng.below(3)]
  for _ in 0..600 {
    (parent, choice) = (rng.below(trail.size()), rng.below(widest))
    trail.add(parent, choice)
    expected.push(expected[parent] + [choice])
  }

  expect List.filled_by(trail.size(), position => trail.choices_to(position)) == expected
}
