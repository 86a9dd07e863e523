// Finds the fits other than the drawn one, each once, by placing one piece after another.
//
// At each fork it takes the need that the fewest placements could meet, such as a cell of the skin,
// and tries each of them. Once a placement has been tried, every fit that has it has been found, so
// it's closed for the rest of that fork, and so is each placement that a symmetry takes it to.
import ./budget { Budget }
import ./fit { Fit, is_fit_of }
import ./geometry { Point }
import ./kit { Form, Kit, Placement, Symbols }
import ./outline { Outline }
import ./turn { Symmetry }

// Every fit fills this cell, or has another piece of this kind.
type Need = cell(Int) | kind(Size)

// The first `open_count` of the search's placements are open here, and the choices are those that
// are still to be tried, last first. The symmetries leave each piece so far where it is.
type Fork { open_count: Size, choices: List<Placement>, symmetries: List<Symmetry> }

// Only this many forks, from the first, close placements by reflection. One that lasts longer is
// likely to be like a flat tray's, which moves no piece, and would slow every fork for nothing.
const reflecting_forks = 3

pub type FitSearch {
  pub budget: Budget,
  pub readonly outline: read Outline,
  kit: Kit,
  symmetries: List<Symmetry>,
  drawn: List<Placement>,
  found: Set<Symbols>,
  placements: List<Placement> = [],
  forks: List<Fork> = [],
  placed: List<Placement> = [],  // This has the choice that's being tried at each fork.
  pieces_left: List<Int>,        // This is by kind.

  // These are by cell. A cell is taken if it's filled or outside, and its `next_taken` is the first
  // from it on that is.
  is_skin: List<Bool>,
  is_taken: List<Bool>,
  next_taken: List<Int>,
}

// If it merges mirrors, a fit and its mirror image are the same fit.
pub fn FitSearch.new(outline: Outline, budget: Budget, merges_mirrors: Bool = false) -> FitSearch {
  claim result.outline.puzzle == outline.puzzle

  kit = Kit.new(outline)
  symmetries = outline.symmetries(with_reflections: merges_mirrors and kit.is_own_mirror_image())
  drawn = outline.puzzle.pieces.map(piece => kit.placement(piece.cells))
  var search = FitSearch {
    budget,
    outline,
    found: Set.of([kit.first_drawing(drawn, symmetries)]),
    pieces_left: kit.kinds.map(kind => kind.letters.size),
    is_skin: kit.cells.map(cell => outline.skin.has(cell)),
    is_taken: kit.cells.map(cell => outline.is_outside(cell)),
    next_taken: List.filled(kit.cells.size, 0),
    kit,
    symmetries,
    drawn,
  }

  search.list_placements()
  if not search.budget.is_spent() { search.branch(search.placements.size, symmetries) }
  search
}

fn FitSearch.list_placements(edit self) {
  @measure_room()
  for form, shape in @kit.forms {
    slack = @kit.bounds.size().minus(shape.size)
    for z in 0..=slack.z {
      for y in 0..=slack.y {
        for x in 0..=slack.x {
          if @budget.is_spent() { return }
          placement = Placement { form, corner: @kit.stride(Point { x, y, z }) }
          if has_room(shape, placement.corner, @next_taken, edit @budget) {
            @budget.spend(:keep_placement, 1)
            @placements.push(placement)
          }
        }
      }
    }
  }
}

// Returns none once there are no more, or the budget is spent.
pub fn FitSearch.next(edit self) -> Fit? {
  claim if result is some(fit) { is_fit_of(@outline.puzzle.pieces, fit.puzzle.pieces) }
  claim @outline.puzzle == old @outline.puzzle

  while not @forks.is_empty() and not @budget.is_spent() {
    if @placed.size == @forks.size { @take_back() }
    choice = @forks[@forks.size - 1].choices.pop() else {
      _ = @forks.pop()
      continue
    }

    @mark(choice, true)
    @placed.push(choice)
    @budget.spend(:scan_cell, @kit.cells.size)
    if @placed.size < @drawn.size {
      @go_deeper(choice)
    } else if @new_fit() is some(fit) {
      return fit
    }
  }

  none
}

fn FitSearch.mark(edit self, placement: Placement, is_placed: Bool) {
  @pieces_left[@kit.forms[placement.form].kind] += if is_placed { -1 } else { 1 }
  @kit.each_cell(placement, number => { @is_taken[number] = is_placed })
}

fn FitSearch.take_back(edit self) {
  tried = @placed.pop() else panic("the last fork has a piece")
  @mark(tried, false)
  edit fork = @forks[@forks.size - 1]
  if fork.choices.is_empty() { return }
  closed = images(@kit, tried, fork.symmetries, edit @budget)
  @budget.spend(:try_run, fork.open_count * closed.size)
  fork.choices.retain(choice => not closed.has(choice))
  fork.open_count = bring_forward(edit @placements[..fork.open_count], open => not closed.has(open))
}

// Returns where each symmetry takes the placement. If there's only one, it does nothing.
fn images(
  kit: Kit,
  placement: Placement,
  symmetries: [Symmetry],
  edit budget: Budget,
) -> List<Placement> {
  if symmetries.size == 1 { return [placement] }
  budget.spend(:turn_cell, symmetries.size * kit.kinds[kit.forms[placement.form].kind].cell_count)
  symmetries.map(symmetry => kit.moved(placement, symmetry))
}

// Moves the placements that are wanted to the front, and returns how many there are.
inline fn bring_forward(edit placements: [Placement], is_wanted: fn(Placement) -> Bool) -> Size {
  var count: Size = 0
  for index in 0..placements.size {
    if is_wanted(placements[index]) {
      placements.swap(count, index)
      count += 1
    }
  }

  count
}

fn FitSearch.go_deeper(edit self, choice: Placement) {
  fork = @forks[@forks.size - 1]
  var symmetries = List<Symmetry>()
  for index, image in images(@kit, choice, fork.symmetries, edit @budget) {
    if image == choice { symmetries.push(fork.symmetries[index]) }
  }

  if @forks.size >= reflecting_forks { symmetries.retain(symmetry => not symmetry.is_reflection) }

  @measure_room()
  open_count = bring_forward(edit @placements[..fork.open_count], open => {
    form = @kit.forms[open.form]
    @pieces_left[form.kind] > 0 and has_room(form, open.corner, @next_taken, edit @budget)
  })

  @branch(open_count, symmetries)
}

fn FitSearch.measure_room(edit self) {
  var next = @is_taken.size
  for number in reverse 0..@is_taken.size {
    if @is_taken[number] { next = number }
    @next_taken[number] = next
  }
}

inline fn has_room(form: Form, corner: Int, next_taken: [Int], edit budget: Budget) -> Bool {
  blocked = form.runs.find_where(run => next_taken[corner + run.start] < corner + run.end)
  budget.spend(:try_placement, 1)
  budget.spend(:try_run, blocked else form.runs.size)
  blocked is none
}

// A drawn placement is tried first, since a search that starts badly can go a long way with no fit.
fn FitSearch.branch(edit self, open_count: Size, take symmetries: List<Symmetry>) {
  open = @placements[..open_count]
  need = @scarcest_need(open) else return
  var choices = open.filter(placement => @meets(placement, need))
  _ = bring_forward(edit choices, choice => not @drawn.has(choice))
  @forks.push(Fork { open_count, choices, symmetries })
}

fn FitSearch.meets(self, placement: Placement, need: Need) -> Bool {
  form = @kit.forms[placement.form]
  match need {
    :cell(number) => form.runs.any(run => run.start <= number - placement.corner < run.end)
    :kind(kind) => form.kind == kind
  }
}

// Returns none if these placements can't make a fit.
fn FitSearch.scarcest_need(self, open: [Placement]) -> Need? {
  // A cell's change is how many more placements fill it than fill the one before.
  var changes = List.filled(@is_taken.size + 1, 0), by_kind = List.filled(@pieces_left.size, 0)
  for placement in open {
    form = @kit.forms[placement.form]
    by_kind[form.kind] += 1
    for run in form.runs {
      changes[placement.corner + run.start] += 1
      changes[placement.corner + run.end] -= 1
    }
  }

  var of_skin = Scarcest {}, of_any = Scarcest {}, ways = 0, spare_cells = 0
  for number, is_taken in @is_taken {
    ways += changes[number]
    if @is_skin[number] and not is_taken { of_skin.consider(:cell(number), ways) }
    if ways > 0 {
      of_any.consider(:cell(number), ways)
      spare_cells += 1
    }
  }

  for kind, left in @pieces_left {
    if by_kind[kind] < left { return none }
    if left > 0 { of_skin.consider(:kind(kind), by_kind[kind]) }
    spare_cells -= left * @kit.kinds[kind].cell_count
  }

  // With no cells to spare, even a hidden one has to be filled if it can be.
  if spare_cells < 0 or of_skin.ways == 0 { return none }
  if spare_cells == 0 and of_any.ways < of_skin.ways { of_any.need } else { of_skin.need }
}

type Scarcest { need: Need? = none, ways: Int = Int.max_value() }

inline fn Scarcest.consider(edit self, need: Need, ways: Int) {
  if ways < @ways { (@need, @ways) = (need, ways) }
}

// Every piece has been placed. Closing placements spares most repeats of a fit, but not all.
fn FitSearch.new_fit(edit self) -> Fit? {
  for number, is_skin in @is_skin {
    if is_skin and not @is_taken[number] { return none }
  }

  symbols = @kit.first_drawing(@placed, @symmetries)
  @budget.spend(:scan_cell, symbols.size * @symmetries.size)
  if not @found.add(symbols) { return none }
  @budget.spend(:keep_cell, symbols.size)
  Fit.checked(@outline, @kit.puzzle(symbols)) else panic("the search found something that's no fit")
}
