// Finds whether a cluster with twins is locked, and how many positions it has, by visiting just one
// position of each class.
//
// If a slide leads to a known class, but not to the position that was first found in it, then the
// twins can be shuffled from one to the other. Those shuffles make all that can be made, and every
// class has one reachable position for each. The order of the visits doesn't matter here, so they
// use only the smallest steps, of which every other slide is a series.
import big
import ./classes { Classes }
import ./counts { is_within, no_limit }
import ./job { Job }
import ./packing { Key }
import ./shuffles { Repertoire, Shuffle }
import ./twins { Twins }

pub type Count =
  | locked(positions: big.Integer)
  | needs_search  // There's an exit, or there are more positions than the limit.
  | unfinished

pub type Census<n> {
  classes: Classes<n>,
  firsts: List<Key<n>>,  // This has the position that was first found in each class.
  examined: Size = 0,
  repertoire: Repertoire,
  tried: Set<Shuffle>,
  shuffle_count: big.Integer = big.Integer.from_int(1),
}

pub fn Census.new<n>(job: Job, twins: Twins) -> Census<n> {
  Census {
    classes: Classes.new<n>(job, twins),
    firsts: [job.packing.pack<n>(job.offsets)],
    repertoire: Repertoire.new(),
    tried: Set(),
  }
}

// Goes on until there's an answer, or about this many classes have been examined in all.
pub fn Census.advance(edit self, job: Job, twins: Twins, budget: Int) -> Count {
  from job

  // It says "locked" only within the limit, and once it has examined every class that it has met.
  claim if result is :locked(positions) {
    (job.max_positions == no_limit or positions.value() <= job.max_positions)
      and @examined == @firsts.size
  }

  // A search might never finish what a census can. So with no limit, only an exit makes it give up.
  claim if result == :needs_search and job.max_positions == no_limit {
    any explorer in @classes.explored() {
      any opening in explorer.batch.openings { opening != :shut }
    }
  }

  while @examined < budget {
    @classes.explore(job, twins, @firsts[@examined..], :steps)
    for explorer in @classes.explored() {
      if explorer.batch.openings.any(opening => opening != :shut) { return :needs_search }
      @examined += explorer.batch.openings.size
      for edge in explorer.novel {
        if explorer.classes[edge] == @firsts.size { @firsts.push(explorer.neighbors[edge]) }
      }

      if @shuffle_count == twins.class_size() { continue }
      for edge, neighbor in explorer.neighbors {
        first = @firsts[explorer.classes[edge]]
        if neighbor == first { continue }
        shuffle = twins.shuffle_between(job.packing, neighbor, first)
        if @tried.add(shuffle) { @repertoire.add(shuffle) }
      }

      @shuffle_count = @repertoire.size()
    }

    positions = @shuffle_count.mul_int(@firsts.size)
    if not is_within(positions, job.max_positions) { return :needs_search }
    if @examined == @firsts.size { return :locked(positions) }
  }

  :unfinished
}
