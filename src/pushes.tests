import ./samples
import ./scout { Scout }
import ./setup { Setup }

test "the pushes are the least slides that move each piece, each way and by each distance" (
  seed: u64,
) {
  for puzzle in [samples.random_tray(seed), samples.twin_maze(seed)] {
    Setup { masks, cluster, offsets, .. } = Setup(puzzle)
    var scout = Scout.new(cluster), slides = List<Slide>(), least = Set<Slide>()
    if scout.examine(masks, offsets) is not none { continue }
    scout.list(:slides, 99_999, edit slides)
    for _, alike in slides.group_by(slide => (slide.axis, slide.distance)) {
      for piece in 0..offsets.size {
        moves = alike.filter(slide => slide.moving & group.only(piece) != 0)
        stays = alike.filter(slide => slide.moving & group.only(piece) == 0)
        if moves.min_by(slide => slide.moving.count_ones()) is some(push) { least.add(push) }
        if stays.max_by(slide => slide.moving.count_ones()) is some(push) { least.add(push) }
      }
    }

    expect Set.of(list(masks, cluster, offsets)) == least
  }
}
