import ./model
import ./puzzle { Puzzle }
import ./samples
import ./setup { Setup }

fn survey_as_drawn(puzzle: Puzzle, axis: Axis) -> Survey {
  setup = Setup(puzzle)
  var survey = Survey.new(setup.cluster, axis)
  survey.measure(setup.masks, setup.offsets)
  survey
}

fn slides_of(take survey: Survey) -> List<(Group, Int)> {
  var slides = List<(Group, Int)>()
  while survey.next_slide() is some(slide) { slides.push(slide) }
  slides.sorted()
}

test "a piece takes along whatever it would push" {
  survey = survey_as_drawn(Puzzle.parse(samples.sealed(["AB..C."])), :x)
  expect survey.free_group() is none

  // The last two move the box, and are C's slides to the left.
  expect slides_of(survey) == [
    (0b0010, 1),
    (0b0010, 2),
    (0b0011, 1),
    (0b0011, 2),
    (0b0100, 1),
    (0b0110, 1),
    (0b0111, 1),
    (0b1011, 1),
    (0b1011, 2),
  ]
}

test "pieces that hold each other come free as a group" {
  expect survey_as_drawn(Puzzle.parse("ABACDC"), :x).free_group() == 0b1100
}

test "a single piece is freed in preference to a group" {
  expect survey_as_drawn(Puzzle.parse("ECDCABA"), :x).free_group() == 0b01111
}

fn expect_model_slides(puzzle: Puzzle, axis: Axis) {
  survey = survey_as_drawn(puzzle, axis)
  position = model.as_drawn(puzzle)
  way = [(1, 0, 0), (0, 1, 0), (0, 0, 1)][Int(axis)]
  var free = List<Group>(), slides = List<(Group, Int)>()
  for bits in 1..(1 << puzzle.pieces.size) - 1 {
    subset = u64(bits)
    if model.reach(position, subset, way) is some(reach) {
      for distance in 1..=reach { slides.push((subset, distance)) }
    } else {
      free.push(subset)
    }
  }

  if survey.free_group() is some(found) {
    expect free.has(found)
  } else {
    expect free.is_empty()
    expect slides_of(survey) == slides
  }
}

test "it finds the slides that trying every subset does" (seed: u64) {
  for axis in Axis.all { expect_model_slides(samples.random_puzzle(seed), axis) }
}

test "it finds every slide of loose pieces in a box" {
  expect_model_slides(Puzzle.parse(samples.sealed(["A.B..", ".CC.D", "..E.D"])), each(Axis.all))
}
