part of key_search

spec fn are_for<n>(crews: [Crew<n>], packing: Packing) -> Bool {
  every crew in crews { crew.batch.job.packing == packing }
}

spec fn has_same_level(now: Progress, before: Progress) -> Bool {
  now.level_start == before.level_start
    and now.depth == before.depth
    and now.is_whole == before.is_whole
    and now.ceiling == before.ceiling
}

spec fn is_met<n>(key: Key<n>, known: [Key<n>], finds: [Find<n>]) -> Bool {
  known.has(key) or any find in finds { find.key == key }
}

// The position with this number has no exit, and each of its slides leads to one that's known, or
// has been found.
spec fn is_tried<n>(number: Int, packing: Packing, known: [Key<n>], finds: [Find<n>]) -> Bool {
  opaque

  key = known.get(number) else return false
  here = packing.position_of(key)
  here.is_shut() and every slide: Slide {
    if is_forward(here, slide) {
      any to: Key<n> {
        is_met(to, known, finds) and are_alike(packing.position_of(to), here.after(slide))
      }
    }
  }
}

proof fn tried_stays<n>(
  number: Int,
  packing: Packing,
  known: [Key<n>],
  finds: [Find<n>],
  more: [Key<n>],
  more_finds: [Find<n>],
) {
  require known.is_prefix_of(more), every find in finds { is_met(find.key, more, more_finds) }
  claim if is_tried(number, packing, known, finds) { is_tried(number, packing, more, more_finds) }
}

// Unless it has skipped some, the share has tried each position that it has got past since.
spec fn goes_on<n>(
  before: Share,
  now: Share,
  packing: Packing,
  known: [Key<n>],
  finds: [Find<n>],
) -> Bool {
  now.first == before.first
    and (now.has_skipped
      or (not before.has_skipped
        and every number in before.next..now.next { is_tried(number, packing, known, finds) }))
}

proof fn going_on_adds_up<n>(
  first: Share,
  second: Share,
  third: Share,
  packing: Packing,
  known: [Key<n>],
  finds: [Find<n>],
  more: [Find<n>],
) {
  require finds.is_prefix_of(more),
    goes_on(first, second, packing, known, finds),
    goes_on(second, third, packing, known, more)
  claim goes_on(first, third, packing, known, more)

  prove every number in first.next..second.next {
    if is_tried(number, packing, known, finds) { is_tried(number, packing, known, more) }
  }
}

spec fn are_worked<n>(shares: [Share], packing: Packing, known: [Key<n>]) -> Bool {
  every share in shares {
    share.has_skipped or every number in share.first..share.next {
      is_tried(number, packing, known, List<Find<n>>())
    }
  }
}

// This is `are_worked` for the middle of a round, while the crews still have their finds.
spec fn are_worked_by<n>(
  crews: [Crew<n>],
  shares: [Share],
  packing: Packing,
  known: [Key<n>],
) -> Bool {
  every share in shares {
    share.has_skipped
      or every number in share.first..share.next { is_tried_by(crews, number, packing, known) }
  }
}

spec fn is_tried_by<n>(crews: [Crew<n>], number: Int, packing: Packing, known: [Key<n>]) -> Bool {
  is_tried(number, packing, known, List<Find<n>>())
    or any crew in crews { is_tried(number, packing, known, crew.finds) }
}

proof fn one_more_crew_worked<n>(
  crews: [Crew<n>],
  crew: Crew<n>,
  before: [Share],
  shares: [Share],
  packing: Packing,
  known: [Key<n>],
) {
  require are_worked_by(crews, before, packing, known), shares.size == before.size
  require every i, share in shares { goes_on(before[i], share, packing, known, crew.finds) }
  claim are_worked_by(crews + [crew], shares, packing, known)
}

proof fn finds_are_admitted<n>(
  crews: [Crew<n>],
  shares: [Share],
  packing: Packing,
  known: [Key<n>],
  more: [Key<n>],
) {
  spec no_finds = List<Find<n>>()

  require are_worked_by(crews, shares, packing, known), known.is_prefix_of(more)
  require every crew in crews {
    every find in crew.finds { more.has(find.key) }
  }

  claim are_worked(shares, packing, more)

  prove every number: Int {
    if is_tried_by(crews, number, packing, known) { is_tried(number, packing, more, no_finds) }
  } by {
    tried_stays(number, packing, known, no_finds, more, no_finds)
    prove every crew in crews {
      if is_tried(number, packing, known, crew.finds) { is_tried(number, packing, more, no_finds) }
    } by {
      tried_stays(number, packing, known, crew.finds, more, no_finds)
    }
  }
}

proof fn level_is_worked<n>(
  start: Position,
  depth: Int,
  packing: Packing,
  known: [Key<n>],
  done: Int,
  more: [Key<n>],
  shares: [Share],
) {
  require depth >= 0, is_searched(start, depth, positions_of(packing, known), done)
  require known.is_prefix_of(more), are_worked(shares, packing, more)
  require every number in done..known.size {
    any share in shares { not share.has_skipped and share.first <= number < share.next }
  }

  claim is_searched(start, depth + 1, positions_of(packing, more), known.size)

  (before, after) = (positions_of(packing, known), positions_of(packing, more))
  prove every number, here in before { number < done or reach.is_done(here, after) } by {
    prove is_tried(number, packing, more, List<Find<n>>())
    unfold is_tried(number, packing, more, List<Find<n>>())
    prove every key in more { after.has(packing.position_of(key)) }
  }

  reach.level_is_done(start, depth, before, done, after)
}

// The batch and the sieve are right about the positions from `batch_start` up to `batch_end`.
spec fn Crew.is_loaded(self, known: [Key<n>]) -> Bool {
  @batch_end <= @batch_start
    or (@batch_end <= known.size
      and @sieve.has_sifted(known[@batch_start..@batch_end], @batch.edges(), @batch.moves, known)
      and every lane, key in known[@batch_start..@batch_end] {
        @batch.is_right_about(lane, key, @listing)
      })
}

spec fn are_found<n>(from: Key<n>, leads: [Lead], moves: [Move<n>], finds: [Find<n>]) -> Bool {
  every lead in leads {
    lead.move < moves.size and any find in finds { find.key == from.plus(moves[lead.move].change) }
  }
}

proof fn lane_is_tried<n>(crew: Crew<n>, lane: Int, known: [Key<n>], leads: [Lead]) {
  spec batch = crew.batch
  spec number = crew.batch_start + lane

  require crew.is_loaded(known),
    0 <= lane < min(crew.batch_end - crew.batch_start, crew.sieve.slide_counts.size),
    crew.listing == :slides
  require batch.openings.get(lane) == :shut, crew.sieve.slide_counts[lane] <= batch.max_listed
  require every move: u32 {
    if crew.sieve.has_lead(lane, move) {
      any lead in leads { lead.move == move }
    }
  }

  require are_found(known[number], leads, batch.moves, crew.finds)

  claim is_tried(number, batch.job.packing, known, crew.finds)

  (packing, key) = (batch.job.packing, known[number])
  here = packing.position_of(key)
  prove batch.is_right_about(lane, key, :slides),
    edges_from(batch.edges(), lane) <= batch.max_listed
  prove every edge in batch.edges() {
    if edge.lane == lane
        and batch.moves.get(edge.move) is some(move)
        and is_forward(here, move.slide) {
      is_met(key.plus(move.change), known, crew.finds)
        and are_alike(packing.position_of(key.plus(move.change)), here.after(move.slide))
    }
  }
}
