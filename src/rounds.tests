test "a level is examined to its end for a single piece, after a group is found" {
  pace = Pace {}
  var progress = Progress.new(pace, 9)
  for _ in 0..pace.share_count * (pace.positions_per_round + 1) { progress.trail.add(0, 0) }
  last = progress.trail.size() - 1
  progress.do_level((edit shares, edit _) => {
    for edit share in shares {
      while share.has_work() {
        share.pass(if share.next == last { :piece } else { :group })
      }
    }
  })

  expect progress.goal == Goal { position: last, opening: :piece }
}
