// Looks through a level of a search for an exit, on all cores, without trying any slides.
import parallel
import ./batch { Batch }
import ./job { Job }
import ./lanes { lane_count }
import ./packing { Key }
import ./rounds { Goal, better_goal, is_ideal }

// Returns the first position that frees a single piece, or else the first that frees a group. The
// level's positions are numbered from `start`.
pub fn best_goal<n>(job: Job, level: [Key<n>], start: Size) -> Goal? {
  size = max(level.size.ceil_div(job.crew_count), lane_count)
  goals = parallel.filled_by(level.size.ceil_div(size), k => {
    best_in_part(job, level.chunk_up_to(k, size), start + k * size)
  })

  var best: Goal? = none
  for goal in goals { best = better_goal(best, goal) }
  best
}

fn best_in_part<n>(job: Job, keys: [Key<n>], start: Size) -> Goal? {
  var batch = Batch.new<n>(copy job), best: Goal? = none, done = 0
  while done < keys.size and not is_ideal(best) {
    batch.examine(keys[done..].first_items(lane_count), :nothing)
    for lane, opening in batch.openings {
      if opening != :shut {
        best = better_goal(best, Goal { position: start + done + lane, opening })
      }
    }

    done += batch.openings.size
  }

  best
}
