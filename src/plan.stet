// A disassembly that has been checked cell by cell, and the assembly that it gives.
import ./puzzle { Puzzle }
import ./replay { Layout, follow_on, is_as_drawn }
import ./step { Step, never_collides, undoes }

// `layouts` has where the pieces are before each step, and after the last.
pub type Plan { pub readonly disassembly: List<Step>, pub readonly layouts: List<Layout> }
  // Each step takes a whole cluster from where the steps before left it, without a collision.
  claim follow_on(@disassembly, @layouts)
  claim every step in @disassembly { never_collides(step) }

pub fn Plan.checked(puzzle: Puzzle, take steps: List<Step>) -> Plan? {
  claim (result is not none)
    == (replay.layouts(puzzle, old steps) is not none
      and every step in old steps { never_collides(step) })
  claim if result is some(plan) {
    plan.disassembly == old steps and is_as_drawn(plan.layouts[0], puzzle)
  }

  layouts = try replay.layouts(puzzle, steps)
  if not steps.all(step => step.is_clear()) { return none }
  Plan { disassembly: steps, layouts }
}

pub fn Plan.last_layout(self) -> read Layout {
  claim result == @layouts[@layouts.size - 1]

  @layouts[@disassembly.size]
}

// Returns the number of the move on which something first comes free.
pub fn Plan.moves_to_split(self) -> Int? {
  @disassembly.find_where(taken => taken.kind == :remove).map(index => index + 1)
}

pub fn Plan.assembly(self) -> List<Step> {
  // The assembly is exactly the disassembly in reverse.
  claim result.size == @disassembly.size
  claim every i, step in result { undoes(step, @disassembly[result.size - 1 - i]) }

  // So it goes from where the disassembly ended to where it began, and no piece passes through
  // another on the way in, either.
  claim follow_on(result, @layouts.reversed())
  claim every step in result { never_collides(step) }

  count = @disassembly.size
  steps = List.filled_by(count, i => @disassembly[count - 1 - i].undone())
  prove every i, back in steps {
    replay.leads(@layouts[count - i], back, @layouts[count - 1 - i])
  } by {
    replay.undoing_leads_back(
      @layouts[count - 1 - i],
      @disassembly[count - 1 - i],
      @layouts[count - i],
      back,
    )
  }

  steps
}
