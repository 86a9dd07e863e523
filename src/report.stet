// The words that the command prints.
import big
import ./geometry { Axis }
import ./group
import ./picture
import ./plan { Plan }
import ./puzzle { Puzzle }
import ./solver { Solution, Stuck, Verdict }
import ./step { Placed, Step }
import ./tally { Conclusion, Grade, Tally }

const picture_indent = 6

pub fn write<E>(puzzle: Puzzle, solution: Solution, has_pictures: Bool, print: fn([u8]) fails E) {
  print(introduction(puzzle))
  print(summary(solution))
  steps = solution.plan.disassembly
  comes_apart = solution.verdict() == :comes_apart
  if not steps.is_empty() {
    print(if comes_apart { "\nDisassembly\n" } else { "\nDisassembly, as far as it goes\n" })
    if solution.plan.moves_to_split() is some(moves) and moves < steps.size { print(carry_advice) }
    for index, taken in steps { print(instruction(index + 1, taken)) }
  }

  for stuck in solution.stuck {
    print("\n{stuck_line(stuck)}\n")
    if has_pictures { print(picture.draw(stuck.pieces, picture_indent)) }
  }

  if not comes_apart { return }
  print("\nAssembly\n")
  if has_pictures { print(picture_guide) }
  for index, taken in solution.plan.assembly() {
    if has_pictures { print("\n") }
    print(instruction(index + 1, taken))
    if has_pictures {
      print(picture.draw(taken.arrived() + taken.still, picture_indent))
    }
  }
}

// Once two sides have been parted, neither's steps allow for the other.
const carry_advice = "Carry each freed piece or group away before the next step.\n"

const picture_guide =
  "Each drawing shows the step's result from above, with the back row first and layer 1 lowest.\n"

fn introduction(puzzle: Puzzle) -> Text {
  size = puzzle.bounds().size()
  var text = "{puzzle.pieces.size} pieces, {size.x} wide, {size.y} deep and {size.z} high.\n"
  for piece in puzzle.pieces {
    if not piece.is_connected() {
      text.add("Warning: {piece.letter} is drawn in unconnected parts, which are moved as one.\n")
    }
  }

  text
}

// A report that says "locked" has this line or a `grade_name`, to give the word's meaning.
table verdict_line(verdict: Verdict) -> Str {
  :comes_apart => "It comes apart, so it can be assembled."
  :locked      => "It is locked against straight slides of one group at a time. Twisting isn't searched."
  :undecided   => "Undecided: the search reached its limit of positions."
}

fn summary(solution: Solution) -> Text {
  steps = solution.plan.disassembly
  var lines: List<Text> = [verdict_line(solution.verdict())]
  lines += first_free_lines(solution.plan)
  if solution.verdict() == :comes_apart {
    lines.push("This plan takes {steps.size.with_noun("move")} in all ({moves_per_split(steps)}).")
  }

  lines.push("Searched {position_count(solution.positions)}.")
  "{lines.join("\n")}\n"
}

fn position_count(count: big.Integer) -> Text {
  var digits = count.decimal()
  if digits == "1" { return "1 position" }
  var at = digits.size - 3
  while at > 0 {
    digits.insert(at, ",")
    at -= 3
  }

  "{digits} positions"
}

// The side that moves is never the one with more pieces, so a piece that's freed alone is on it.
fn first_free_lines(plan: Plan) -> List<Text> {
  moves = plan.moves_to_split() else return []
  steps = plan.disassembly
  freed = steps[moves - 1].moving
  what = if freed.size == 1 { "piece" } else { "group" }
  var lines: List<Text> = [
    "The first {what}, {names(freed)}, comes free on move {moves}. Nothing can come free sooner.",
  ]

  single = steps.find_where(taken => taken.kind == :remove and taken.moving.size == 1)
  if single is some(at) and at + 1 != moves {
    lines.push(
      "In this plan the first piece, {names(steps[at].moving)}, comes free on move {at + 1}."
    )
  }

  lines
}

// This is how burr makers write a puzzle's level, as in 5.2.1.
fn moves_per_split(steps: [Step]) -> Text {
  var counts = List<Text>(), start = 0
  for index, taken in steps {
    if taken.kind != :remove { continue }
    counts.push("{index + 1 - start}")
    start = index + 1
  }

  counts.join(".")
}

fn stuck_line(stuck: Stuck) -> Text {
  together = names(stuck.pieces)
  match stuck.ending {
    :counted(positions) if positions.to_int() == 1 => "Nothing in {together} can slide."
    :counted(positions) =>
      "{together} can reach {position_count(positions)}, and none frees anything."
    :trapped(cage) => {
      trapped = names(stuck.pieces.filter(placed => placed.index != cage.piece))
      letter = names(stuck.pieces.filter(placed => placed.index == cage.piece))
      "Each of {trapped} is trapped by {letter} alone. Their positions weren't counted."
    }
    :knotted(knot) => {
      pair = names(stuck.pieces.filter(placed => knot.pair.pieces & group.only(placed.index) != 0))
      "Nothing in {together} can come free, and {pair} are locked even by themselves. "
        + "Their positions weren't counted."
    }
    :cut_short(_) => "The search of {together} was cut short, with nothing free yet."
  }
}

fn instruction(number: Int, taken: Step) -> Text {
  (moving, still) = (names(taken.moving), names(taken.still))
  way = "{direction(taken.axis, taken.distance > 0)} {taken.distance.abs()}"
  words = match taken.kind {
    :shift => "Slide {moving} {way}."
    :remove => "Slide {moving} {way}, to free it from {still}."
    :insert => "Slide {moving} {way}, to join it to {still}."
  }

  "{"{number}".pad_start(4)}. {words}\n"
}

table direction(axis: Axis, is_positive: Bool) -> Str {
  :x | false => "left"
  :x | true  => "right"
  :y | false => "back"
  :y | true  => "forward"
  :z | false => "down"
  :z | true  => "up"
}

fn names(pieces: [Placed]) -> Text { pieces.map(placed => "{placed.piece.letter}").join("+") }

pub fn on_fits(puzzle: Puzzle, tally: Tally, has_pictures: Bool) -> Text {
  grades = [tally.drawn] + tally.others
  ending = if tally.is_complete { "there are no more" } else { "stopped" }
  var text = introduction(puzzle)
  if tally.merges_mirrors { text.add("Mirror images are counted as one.\n") }
  text.add("Found {grades.size.with_noun("fit")}, and {ending}.\n")
  for grade in Set.of(grades).keys().sorted_by(grade => rank(grade)) {
    note = if grade == tally.drawn { " (includes the drawn fit)" } else { "" }
    text.add("{grade_name(grade)}: {grades.count(other => other == grade).with_commas()}{note}\n")
  }

  text.add("{conclusion_line(tally.conclusion())}\n")
  if has_pictures and tally.easiest is some(easiest) {
    text.add("\n// {grade_name(:level(easiest.level))}\n{picture.as_input(easiest.fit.puzzle)}")
  }

  text
}

fn rank(grade: Grade) -> (Int, Int) {
  match grade {
    :level(level) => (0, level)
    :locked => (1, 0)
    :undecided => (2, 0)
  }
}

fn grade_name(grade: Grade) -> Text {
  match grade {
    :level(level) => "Level {level}"
    :locked => "Locked against straight slides of one group at a time (twisting isn't searched)"
    :undecided => "Undecided"
  }
}

table conclusion_line(conclusion: Conclusion) -> Str {
  :easier_fit  => "Another fit is easier than the drawn one."
  :undecided   => "Undecided: not every fit was found and judged."
  :all_locked  => "No fit can be assembled."
  :only_drawn  => "Only the drawn fit can be assembled."
  :none_easier => "Other fits can be assembled, but none is easier."
}
