import ./samples
import ./setup { Setup }

// Each position has over 500 slides, so the first batch stops early, and the second is then
// dropped.
test "what's explored is the first of the positions, with none left out between" {
  set_time_limit(120s)
  rows = "ABCDEFGHI".char_list().flat_map(letter => ["{letter}.", "ZZ"])
  setup = Setup.parse(samples.sealed(rows.map(row => row[..])))
  job = setup.job(9999, crew_count: 2)
  twins = Twins.new(setup.puzzle, job.cluster, job.packing)
  var classes = Classes.new<2>(job, twins)
  classes.explore(job, twins, List.filled(400, job.packing.pack<2>(job.offsets)), :slides)
  expect classes.explored().size == 1 and 0 < classes.explored()[0].batch.openings.size < 200
  expect classes.keys.size() == 2.pow(9)
}
