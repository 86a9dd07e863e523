// A breadth-first search that visits just the first position that it finds in each class.
//
// The positions of a class have the same slides and exits, but for which twin makes them. So none
// of the others could lead to an exit in fewer slides.
import ./classes { Classes }
import ./job { Job }
import ./lookout
import ./packing { Key }
import ./scout { Slide }
import ./twins { Twins }

// The slides lead from the start to an exit. Item k of `level_sizes` says how many classes are k
// slides from the start.
pub data Path { slides: List<Slide>, level_sizes: List<Size> }

// How a class was first reached.
data Link { parent: Size, slide: Slide }

// Returns none if there's no exit, or it takes more classes than the job's limit to find one.
pub fn find_path<n>(job: Job, twins: Twins) -> Path? {
  var classes = Classes.new<n>(job, twins), level: List<Key<n>> = [job.packing.pack<n>(job.offsets)]
  var links = List<Link>(), level_sizes = List<Size>()  // The start is class 0, and has no link.
  while not level.is_empty() {
    start = level_sizes.sum()
    level_sizes.push(level.size)
    if lookout.best_goal(job, level, start) is some(goal) {
      return Path { slides: slides_to(goal.position, links), level_sizes }
    }

    if not do_level(job, twins, start, edit level, edit classes, edit links) { return none }

    // Every slide can be undone, so none leads from the next level to one before this.
    classes.keys.forget_before(start)
  }

  none
}

// Replaces the level, whose classes are numbered from `start`, with the next. Returns false if that
// would pass the job's limit.
fn do_level<n>(
  job: Job,
  twins: Twins,
  start: Size,
  edit level: List<Key<n>>,
  edit classes: Classes<n>,
  edit links: List<Link>,
) -> Bool {
  from job

  var next = List<Key<n>>(), done = 0
  while done < level.size {
    classes.explore(job, twins, level[done..], :slides)
    if classes.keys.size() > job.max_positions { return false }
    for explorer in classes.explored() {
      // Such a position's slides may not all have been listed.
      if explorer.slide_counts.any(count => count > explorer.batch.max_listed) { return false }
      for index in explorer.novel {
        if explorer.classes[index] <= links.size { continue }
        edge = explorer.batch.edges()[index]
        links.push(Link {
          parent: start + done + edge.lane,
          slide: explorer.batch.moves[edge.move].slide,
        })

        next.push(explorer.neighbors[index])
      }

      done += explorer.batch.openings.size
    }
  }

  level = next
  true
}

fn slides_to(last: Size, links: [Link]) -> List<Slide> {
  var slides = List<Slide>(), class = last
  while class != 0 {
    slides.push(links[class - 1].slide)
    class = links[class - 1].parent
  }

  slides.reversed()
}
