// Examines one position of a cluster at a time, on all three axes.
import ./geometry { Axis, Point }
import ./group { Group }
import ./masks { Masks }
import ./motion { Position, is_forward, vector }
import ./survey { Survey }

// The distance is negative for a slide against the axis.
pub data Slide { moving: Group, axis: Axis, distance: Int }

pub fn Slide.apply(self, edit offsets: [Point]) {
  claim every piece, offset in offsets {
    vector(offset) == vector((old offsets)[piece])
      .moved(@axis, if has_bit(@moving, piece) { @distance } else { 0 })
  }

  for piece, edit offset in offsets {
    if @moving & group.only(piece) != 0 { offset = offset.moved(@axis, @distance) }
  }
}

// Which slides to list. The steps are the smallest ones, from which the rest can be made.
pub type Listing = nothing | steps | slides

// The group could slide on forever in the axis's positive direction, or the rest in the other.
pub data Exit { moving: Group, axis: Axis, frees_one_piece: Bool }

pub type Scout { pub readonly cluster: Group, surveys: List<Survey> }
  claim @surveys.size == 3
  claim every a, survey in @surveys { survey.cluster == @cluster and Int(survey.axis) == a }

pub fn Scout.new(cluster: Group) -> Scout {
  claim result.cluster == cluster

  Scout {
    cluster,
    surveys: [Survey.new(cluster, :x), Survey.new(cluster, :y), Survey.new(cluster, :z)],
  }
}

// Returns the position's best exit, if it has one. That's one that frees a single piece, and then
// one that goes up or down, since a puzzle is easiest to build from the bench upward.
pub fn Scout.examine(edit self, masks: Masks, offsets: [Point]) -> Exit? {
  spec here = motion.position(masks.pieces, old @cluster, offsets)
  claim if result is some(exit) {
    here.frees(exit.moving, exit.axis)
  } else {
    here.is_shut() and @has_examined(here)
  }

  var best: Exit? = none
  for a in reverse 0..3 {
    // Until an exit is found, each axis that has been surveyed is shut.
    invariant every i, survey in @surveys {
      survey.cluster == @cluster
        and Int(survey.axis) == i
        and (i < a
          or best is not none
          or (survey.position == here
            and survey.is_unlisted()
            and every moving: Group { not here.frees(moving, survey.axis) }))
    }

    invariant @surveys.size == 3, if best is some(exit) { here.frees(exit.moving, exit.axis) }

    edit survey = @surveys[a]
    survey.measure(masks, offsets)
    moving = survey.free_group() else continue
    frees_one_piece = moving.count_ones() == 1 or (@cluster & ~moving).count_ones() == 1
    exit = Exit { moving, axis: survey.axis, frees_one_piece }
    if frees_one_piece { return exit }
    best = best else exit
  }

  best
}

pub spec fn Scout.has_examined(self, here: Position) -> Bool {
  every survey in @surveys { survey.position == here and survey.is_unlisted() }
}

// Lists the slides or steps from the position that was just examined, which mustn't have had an
// exit. It stops once it has more slides than the limit, but lists all the steps.
pub fn Scout.list(edit self, listing: Listing, limit: Int, edit slides: List<Slide>) {
  claim every here: Position {
    if listing == :slides and (old self).has_examined(here) and slides.size <= limit {
      every slide: Slide {
        if is_forward(here, slide) { slides.has(slide) }
      }
    }
  }

  slides.clear()
  match listing {
    :nothing => {}
    :steps => for survey in @surveys {
      survey.each_step(moving => slides.push(Slide { moving, axis: survey.axis, distance: 1 }))
    }
    :slides => {
      list_along(edit @surveys[0], limit, edit slides)
      list_along(edit @surveys[1], limit, edit slides)
      list_along(edit @surveys[2], limit, edit slides)
    }
  }
}

fn list_along(edit survey: Survey, limit: Int, edit slides: List<Slide>) {
  claim survey.axis == old survey.axis, survey.cluster == old survey.cluster
  claim slides.size >= old slides.size, every slide in old slides { slides.has(slide) }
  claim every slide: Slide {
    if is_pending(old survey, slide) and slides.size <= limit { slides.has(slide) }
  }

  while slides.size <= limit and survey.next_slide() is some((moving, distance)) {
    invariant every slide: Slide {
      if is_pending(old survey, slide) { slides.has(slide) or is_pending(survey, slide) }
    }

    slides.push(Slide { moving, axis: survey.axis, distance })
  }
}

spec fn is_pending(survey: Survey, slide: Slide) -> Bool {
  slide.axis == survey.axis
    and is_forward(survey.position, slide)
    and survey.is_ahead(slide.moving, slide.distance)
}
