// Finds whether a cluster with twins is locked, and how many positions it has, by visiting just one
// position of each class.
//
// If a slide leads to a known class, but not to the position that was first found in it, then the
// twins can be shuffled from one to the other. Those shuffles make all that can be made, and every
// class has one reachable position for each. The fewest slides don't matter here, so the visits use
// only the smallest steps, of which every other slide is a series.
import big
import ./classes { Classes }
import ./job { Job }
import ./packing { Key }
import ./shuffles { Repertoire, Shuffle }
import ./twins { Twins }

pub type Count =
  | locked(positions: big.Integer)
  | has_exit
  | cut_short  // It has passed the job's limit or its ration.
  | unfinished

pub type Census<n> {
  classes: Classes<n>,
  firsts: List<Key<n>>,  // This has the position that was first found in each class.
  examined: Size = 0,
  level_end: Size = 0,  // Where the level that's being examined ends
  has_met_exit: Bool = false,
  steps_tried: Size = 0,
  repertoire: Repertoire,
  tried: Set<Shuffle>,
  shuffle_count: big.Integer = big.Integer.from_int(1),
}

pub fn Census.new<n>(job: Job, twins: Twins) -> Census<n> {
  Census {
    classes: Classes.new<n>(job, twins),
    firsts: [job.packing.pack<n>(job.offsets)],
    repertoire: Repertoire.new(),
    tried: Set(),
  }
}

// Goes on until there's an answer, or about this many classes have been examined in all.
pub fn Census.advance(edit self, job: Job, twins: Twins, budget: Int) -> Count {
  from job

  // It says "locked" only once it has examined every class that it has met, within the limit.
  claim if result is :locked(_) {
    @examined == @firsts.size <= job.max_positions and not @has_met_exit
  }

  // A search might never finish what a census can. So with no ration, only an exit makes it give up
  // before it has met more classes than the limit, however many positions those stand for.
  claim if result == :cut_short { @firsts.size > job.max_positions or job.ration.is_limited() }
  claim if result == :has_exit { @has_met_exit }

  // The order within a level depends on the cores, so an exit counts only at its level's end.
  while @examined < min(budget, @firsts.size) {
    if @examined == @level_end {
      if @has_met_exit { break }
      @level_end = @firsts.size
    }

    @examine_more(job, twins)
    if not @is_allowed(job) { return :cut_short }
  }

  // How far a batch goes past the budget depends on the cores, so that mustn't finish the count.
  if @examined > budget { return :unfinished }
  if @has_met_exit and @examined == @level_end { return :has_exit }
  if @has_met_exit or @examined != @firsts.size { return :unfinished }
  if @is_allowed(job) { :locked(@shuffle_count.mul_int(@firsts.size)) } else { :cut_short }
}

fn Census.examine_more(edit self, job: Job, twins: Twins) {
  from job

  claim @has_met_exit
    == (old @has_met_exit or any explorer in @classes.explored() {
      any opening in explorer.batch.openings { opening != :shut }
    })

  @classes.explore(job, twins, @firsts[@examined..@level_end], :steps)
  if @classes.explored().any(explorer => explorer.batch.openings.any(opening => opening != :shut)) {
    @has_met_exit = true
  }

  for explorer in @classes.explored() {
    @examined += explorer.batch.openings.size
    @steps_tried += explorer.neighbors.size
    for edge in explorer.novel {
      if explorer.classes[edge] == @firsts.size { @firsts.push(explorer.neighbors[edge]) }
    }

    if @shuffle_count == twins.class_size() { continue }
    for edge, neighbor in explorer.neighbors {
      first = @firsts[explorer.classes[edge]]
      if neighbor == first { continue }
      shuffle = twins.shuffle_between(job.packing, neighbor, first)
      if @tried.add(shuffle) { @repertoire.add(shuffle) }
    }

    @shuffle_count = @repertoire.size()
  }
}

// It visits one position of each class, and the rest don't use up the limit.
fn Census.is_allowed(self, job: Job) -> Bool {
  @firsts.size <= job.max_positions and job.ration.covers_census(@firsts.size, @steps_tried)
}
