// Remembers how each position of a search was reached, in about two bytes a position.
//
// Positions are numbered in the order that they're reached, and the start is 0. Each other one has
// a parent, and a choice, which says which of the parent's slides leads to it.

// From position `first` on, parents and choices are stored as how far they are above these.
data Base { first: Size, parent: Size, choice: Size }

pub type Trail { entries: List<Entry>, bases: List<Base>, base: Base }
data Entry { parent: u8, choice: u8 }

pub fn Trail.new() -> Trail {
  base = Base { first: 0, parent: 0, choice: 0 }
  Trail { entries: [Entry { parent: 0, choice: 0 }], bases: [base], base }
}

// Returns how many positions have been reached.
pub inline fn Trail.size(self) -> Size { @entries.size }

pub inline fn Trail.add(edit self, parent: Size, choice: Size) {
  if u64.wrap((parent - @base.parent) | (choice - @base.choice)) > 255 {
    @base = Base { first: @entries.size, parent, choice: choice - choice % 256 }
    @bases.push(@base)
  }

  @entries.push(Entry { parent: u8(parent - @base.parent), choice: u8(choice - @base.choice) })
}

// Returns the choices that lead from the start to a position.
pub fn Trail.choices_to(self, last: Size) -> List<Int> {
  var choices = List<Int>(), position = last
  while position != 0 {
    base = @bases[@bases.partition_point(base => base.first <= position) - 1]
    entry = @entries[position]
    choices.push(base.choice + entry.choice)
    position = base.parent + entry.parent
  }

  choices.reversed()
}
