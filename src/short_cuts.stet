// When a search with twins takes its short cuts.

// These can change reports too. A census may finish where a search would reach its limit. A search
// by classes may find another plan, so it waits until the answer is too large to be confirmed
// quickly. Tests pass small numbers.
pub data Timing {
  positions_before_census: Size = 500,
  census_head_start: Size = 1 << 17,  // This many classes take about a tenth of a second.
  positions_before_classes: Size = 100_000,
  is_eager_for_classes: Bool = false,  // Tests search by classes even where it wouldn't pay.
}
