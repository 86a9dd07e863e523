// Judges each fit as if it had been drawn, and says what that means for the design.
import ./budget { Budget }
import ./fit { Fit, is_fit_of }
import ./fit_search { FitSearch }
import ./limits { no_limit }
import ./outline { Outline }
import ./picture
import ./puzzle { Puzzle }
import ./referee
import ./solver { Solution }

// Only a fit that comes wholly apart has a level, which is the move on which something first comes
// free.
pub type Grade = level(Int) | locked | undecided

// A fit that can be assembled.
pub data Example { level: Int, fit: Fit }

// `easiest` is one of the other fits. Unless it's complete, there may be more than were judged.
pub data Tally {
  drawn: Grade,
  others: List<Grade> = [],
  easiest: Example? = none,
  is_complete: Bool = false,
  merges_mirrors: Bool = false,  // A fit and its mirror image were counted as one.
}

pub type Conclusion = easier_fit | undecided | all_locked | only_drawn | none_easier

pub fn Tally.conclusion(self) -> Conclusion {
  // A design is only cleared, or given up, if every fit was found and decided.
  claim if result is :all_locked | :only_drawn | :none_easier {
    @is_complete and @drawn != :undecided and not @others.has(:undecided)
  }

  // It's never cleared if another fit is easier, or given up if one can be assembled.
  claim every other in @others {
    if other is :level(level) {
      result is :easier_fit | :undecided
        or (result == :none_easier and @drawn is :level(own) and own <= level)
    }
  }

  claim if result == :all_locked { @drawn == :locked }

  if @others.any(other => is_easier(other, @drawn)) { return :easier_fit }
  if not @is_complete or @drawn == :undecided or @others.has(:undecided) { return :undecided }
  if @others.any(other => other != :locked) { return :none_easier }
  if @drawn == :locked { :all_locked } else { :only_drawn }
}

fn is_easier(other: Grade, drawn: Grade) -> Bool {
  other is :level(level) and (drawn == :locked or (drawn is :level(own) and level < own))
}

// The first three are as for `solver.solve`, and apply to each fit.
pub data Judge {
  max_positions: Int,
  core_count: Size = 1,
  max_to_confirm: Int = referee.quick_to_confirm,
  first_limit: Int = 100_000,  // See `solve_within`. Tests pass a small number.
}

// What stops a tally that isn't complete. The drawn fit is judged whatever work that takes.
pub type Stop = after_fits(Int) | after_work(Int)

pub fn Judge.tally(self, puzzle: Puzzle, stop: Stop, merges_mirrors: Bool = false) -> Tally {
  // Each other fit that's counted or shown is made of my pieces, and looks like my drawing.
  claim before Tally.add(_, fit, _) { is_fit_of(puzzle.pieces, fit.puzzle.pieces) }
  claim result.others.size == Tally.add.calls.size
  claim if result.easiest is some(shown) { is_fit_of(puzzle.pieces, shown.fit.puzzle.pieces) }

  var tally = Tally { drawn: grade(@solve(puzzle, @max_positions)), merges_mirrors }
  outline = Outline.new(puzzle)
  allowance = Budget.new(if stop is :after_work(work) { work } else { no_limit })
  var search = FitSearch.new(outline, allowance, merges_mirrors)
  while search.next() is some(fit) {
    if stop == :after_fits(1 + tally.others.size) { return tally }
    solution = match stop {
      :after_fits(_) => @solve(fit.puzzle, @max_positions)
      :after_work(_) => @solve_within(fit.puzzle, edit search.budget) else return tally
    }

    tally.add(fit, grade(solution))
  }

  Tally { ..tally, is_complete: not search.budget.is_spent() }
}

// No count of positions is reported, so no work goes into one for a cage or a knot.
fn Judge.solve(self, puzzle: Puzzle, max_positions: Int) -> Solution {
  solver.solve(puzzle, max_positions, @core_count, @max_to_confirm, max_work_to_count: 0)
}

// Returns none if the budget doesn't cover it. A census counts far more positions than it visits,
// so this tries a low limit first, which shows that it visited no more than that.
fn Judge.solve_within(self, puzzle: Puzzle, edit budget: Budget) -> Solution? {
  var tried = 0
  loop {
    wanted = max(@first_limit, 8 * tried)
    limit = min(min(wanted, budget.covers(:visit_position)), @max_positions)
    if limit <= tried { return none }
    solution = @solve(puzzle, limit)
    budget.spend(:set_up_piece, puzzle.pieces.size)
    budget.spend(:set_up_cell, puzzle.pieces.size * puzzle.pieces.sum(piece => piece.cells.size))
    budget.spend(:visit_position, visited(solution, limit))
    if solution.verdict() != :undecided or limit == @max_positions { return solution }
    tried = limit
  }
}

// Returns about how many positions were visited, which isn't always how many were searched.
fn visited(solution: Solution, limit: Int) -> Int {
  var positions = copy solution.positions
  for left in solution.stuck {
    positions = positions.sub(left.ending.searched()).add(left.ending.visited(limit))
  }

  positions.to_int() else panic("only a census counts more positions than fit in an Int")
}

fn grade(solution: Solution) -> Grade {
  match solution.verdict() {
    :comes_apart => :level(solution.plan.moves_to_split() else panic("something comes free"))
    :locked => :locked
    :undecided => :undecided
  }
}

fn Tally.add(edit self, take fit: Fit, grade: Grade) {
  @others.push(grade)
  :level(level) = grade else return
  example = Example { level, fit }
  if @easiest is not some(best) or example.comes_before(best) { @easiest = example }
}

fn Example.comes_before(self, other: Example) -> Bool {
  if @level != other.level { return @level < other.level }
  picture.as_input(@fit.puzzle) < picture.as_input(other.fit.puzzle)
}
