// A push is a slide of one piece, with just what it pushes along. A position with many loose pieces
// can have billions of slides, but it has few pushes, and one of those usually opens a lid or a
// drawer.
import ./geometry { Axis, Point }
import ./group { Group }
import ./masks { Masks }
import ./motion { Position }
import ./scout { Slide }
import ./ways { Ways }

// Returns the pushes, shortest first, and in the positive direction as a Scout gives its slides.
// The position mustn't have an exit.
pub fn list(masks: Masks, cluster: Group, offsets: [Point]) -> List<Slide> {
  here: ProofOnly<Position> = proof_only(motion.position(masks.pieces, cluster, offsets))
  members = group.members(cluster)
  var pushes = Set<Slide>(), ways = Ways.new()
  for axis in Axis.all {
    ways.measure(masks, members, offsets, axis, here)
    var distance = 1
    while members.any(piece => ways.near.pushed_by(piece) != cluster) {
      for piece in members {
        for moving in [ways.near.pushed_by(piece), cluster & ~ways.near.pushing(piece)] {
          if moving != 0 and moving != cluster { pushes.add(Slide { moving, axis, distance }) }
        }
      }

      ways.lengthen(distance, here, axis)
      distance += 1
    }
  }

  pushes.keys().sorted_by(push => push.distance)
}
