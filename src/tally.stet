// Judges each fit as if it had been drawn, and says what that means for the design.
import ./fit { Fit }
import ./fit_search { FitSearch }
import ./outline { Outline }
import ./picture
import ./puzzle { Puzzle }
import ./solver { Solution }

// Only a fit that comes wholly apart has a level, which is the move on which something first comes
// free.
pub type Grade = level(Int) | locked | undecided

// A fit that can be assembled.
pub data Example { level: Int, fit: Fit }

// `easiest` is one of the other fits. Unless it's complete, there may be more than were judged.
pub data Tally {
  drawn: Grade,
  others: List<Grade> = [],
  easiest: Example? = none,
  is_complete: Bool = false,
}

pub type Conclusion = easier_fit | undecided | all_locked | only_drawn | none_easier

pub fn Tally.conclusion(self) -> Conclusion {
  if @others.any(other => is_easier(other, @drawn)) { return :easier_fit }
  if not @is_complete or @drawn == :undecided or @others.has(:undecided) { return :undecided }
  if @others.any(other => other != :locked) { return :none_easier }
  if @drawn == :locked { :all_locked } else { :only_drawn }
}

fn is_easier(other: Grade, drawn: Grade) -> Bool {
  other is :level(level) and (drawn == :locked or (drawn is :level(own) and level < own))
}

// These are as for `solver.solve`, and apply to each fit.
pub data Judge {
  max_positions: Int,
  core_count: Size = 1,
  max_to_confirm: Int = solver.quick_to_confirm,
}

pub fn Judge.tally(self, puzzle: Puzzle, max_fits: Int?) -> Tally {
  var tally = Tally { drawn: grade(@solve(puzzle)) }
  outline = Outline.new(puzzle)
  var search = FitSearch.new(outline)
  while search.next() is some(fit) {
    if 1 + tally.others.size == max_fits { return tally }
    tally.add(fit, grade(@solve(fit.puzzle)))
  }

  Tally { ..tally, is_complete: true }
}

// No count of positions is reported, so no work goes into one for a cluster that has a cage.
fn Judge.solve(self, puzzle: Puzzle) -> Solution {
  solver.solve(puzzle, @max_positions, @core_count, @max_to_confirm, max_work_to_count: 0)
}

fn grade(solution: Solution) -> Grade {
  match solution.verdict() {
    :comes_apart => :level(solution.plan.moves_to_split() else panic("something comes free"))
    :locked => :locked
    :undecided => :undecided
  }
}

fn Tally.add(edit self, take fit: Fit, grade: Grade) {
  @others.push(grade)
  :level(level) = grade else return
  example = Example { level, fit }
  if @easiest is not some(best) or example.comes_before(best) { @easiest = example }
}

fn Example.comes_before(self, other: Example) -> Bool {
  if @level != other.level { return @level < other.level }
  picture.as_input(@fit.puzzle) < picture.as_input(other.fit.puzzle)
}
