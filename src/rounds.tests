test "a level is examined to its end for a single piece, after a group is found" {
  pace = Pace {}
  var progress = Progress.new(pace, 9)
  for _ in 0..pace.share_count * (pace.positions_per_round + 1) { progress.add(0, 0) }
  last = progress.trail.size() - 1
  var shares = progress.shares()
  while progress.begin_round(edit shares) {
    for edit share in shares {
      while share.has_work() {
        share.pass(if share.next == last { :piece } else { :group })
      }
    }

    progress.end_round(shares)
  }

  expect progress.goal == Goal { position: last, opening: :piece }
}

type Handling = tried | passed | over_limit | left

test "a search is exhausted only if its last position had all of its slides tried" {
  handling = each(Handling.all)
  var progress = Progress.new(Pace {}, 9), shares = progress.shares()
  expect progress.begin_round(edit shares)
  edit share = shares[shares.size - 1]
  match handling {
    :tried => share.tally(0, 0, k => k)
    :passed => share.pass(:shut)
    :over_limit => {
      share.cut_short()
      share.tally(9, 0, k => k)
    }
    :left => {}
  }

  progress.end_round(shares)
  progress.end_level(shares, 1)
  expect progress.is_finished() and progress.is_exhausted() == (handling == :tried)
}
