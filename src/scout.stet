// Examines one position of a cluster at a time, on all three axes.
import ./geometry { Axis, Point }
import ./group { Group }
import ./masks { Masks }
import ./motion
import ./survey { Survey }

// The distance is negative for a slide against the axis.
pub data Slide { moving: Group, axis: Axis, distance: Int }

pub fn Slide.apply(self, edit offsets: [Point]) {
  group.each_member(@moving, piece => { offsets[piece] = offsets[piece].moved(@axis, @distance) })
}

// Which slides to list. The steps are the smallest ones, from which the rest can be made.
pub type Listing = nothing | steps | slides

// The group could slide on forever in the axis's positive direction, or the rest in the other.
pub data Exit { moving: Group, axis: Axis, frees_one_piece: Bool }

pub type Scout { pub readonly cluster: Group, surveys: List<Survey> }
  claim @surveys.size == 3
  claim every a, survey in @surveys { survey.cluster == @cluster and Int(survey.axis) == a }

pub fn Scout.new(cluster: Group) -> Scout {
  claim result.cluster == cluster

  Scout {
    cluster,
    surveys: [Survey.new(cluster, :x), Survey.new(cluster, :y), Survey.new(cluster, :z)],
  }
}

// Returns the position's best exit, if it has one. That's one that frees a single piece, and then
// one that goes up or down, since a puzzle is easiest to build from the bench upward.
pub fn Scout.examine(edit self, masks: Masks, offsets: [Point]) -> Exit? {
  spec here = motion.position(masks.pieces, old @cluster, offsets)
  claim if result is some(exit) { here.frees(exit.moving, exit.axis) } else { here.is_shut() }

  var best: Exit? = none
  for axis in reverse Axis.all {
    edit survey = @surveys[Int(axis)]
    survey.measure(masks, offsets)
    moving = survey.free_group() else continue
    frees_one_piece = moving.count_ones() == 1 or (@cluster & ~moving).count_ones() == 1
    exit = Exit { moving, axis, frees_one_piece }
    if frees_one_piece { return exit }
    best = best else exit
  }

  best
}

// Visits each slide from the position that was just examined, which mustn't have had an exit.
pub inline fn Scout.each_slide<E>(edit self, visit: fn(Group, Axis, Int) fails E) {
  for axis in Axis.all {
    while @surveys[Int(axis)].next_slide() is some((moving, distance)) {
      visit(moving, axis, distance)
    }
  }
}

pub inline fn Scout.each_listed<E>(
  edit self,
  listing: Listing,
  visit: fn(Group, Axis, Int) fails E,
) {
  match listing {
    :nothing => {}
    :steps => for axis in Axis.all {
      @surveys[Int(axis)].each_step(moving => visit(moving, axis, 1))
    }
    :slides => @each_slide(visit)
  }
}
