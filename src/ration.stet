// How much work one search of one cluster may do, when a verdict can be had without it. Each search
// gets a whole ration, and one that runs out is cut short. That's unlike the budget of --fits
// (src/budget.stet), which a whole run shares, and which has rates of its own.
//
// Work goes by what the search has met, and by the size of the cluster, so it's the same on any
// machine and any number of cores. The rates were fitted to many sealed trays, so that a unit takes
// up to about a nanosecond on four cores, and a quarter of a byte.
import ./limits { no_limit }

// The work may be `no_limit`. A search by keys and a census each get all of it.
pub data Ration { work: Int, piece_count: Int, key_words: Int, has_places: Bool }

pub fn Ration.is_limited(self) -> Bool { @work != no_limit }

// Says whether a search by keys may reach this many positions, and try this many slides.
pub fn Ration.covers_search(self, positions: Size, slides: Int) -> Bool {
  // Without places, the positions are examined one at a time.
  per_position = 100 + 64 * @key_words + (if @has_places { 0 } else { 2000 })
  not @is_limited() or positions * per_position + slides * @per_slide() <= @work
}

// Returns how many slides one position may have. Every share may hold that many at once, so this
// has to stop a search before a round's work is added up.
pub fn Ration.slides_per_position(self) -> Int {
  if @is_limited() { @work / (2000 * @per_slide()) } else { no_limit }
}

fn Ration.per_slide(self) -> Int { 8 + @key_words }

// Says whether a census may meet this many classes, and try this many steps.
pub fn Ration.covers_census(self, classes: Size, steps: Int) -> Bool {
  // A class keeps two keys, and a step compares the twins with each other.
  (per_class, per_step) = (100 + 128 * @key_words, 20 + @piece_count * @piece_count / 2)
  not @is_limited() or classes * per_class + steps * per_step <= @work
}
