// Chooses which way a job's lengths are rounded.
//
// A sixteenth of an inch ends in half a micrometer, so lengths that were rounded up can overrun a
// space that they fill exactly on the tape. Rounded down they can't, so that reading is used when a
// pin or a fit depends on it. Using it always would change which arrangement a seed gives.
import ./geometry { Axis }
import ./job { Job }
import ./layout { Layout }
import ./neighbors { Neighbor }
import ./sections { Mistake }
import ./spots { Surroundings }

// What a job file comes to with its lengths rounded one way.
pub type Reading = sound(Job) | pin_too_close(Mistake) | refused(Mistake)

// `read_with` has to read the same file each time.
pub fn choose(read_with: pure fn(Round) -> Reading) -> Reading {
  nearest = read_with(:half_up)
  match nearest {
    :refused(_) => {}
    :pin_too_close(_) => return read_with(:floor)

    // Rounding down can be refused by itself, as when a nail was only just hidden.
    :sound(job) => if read_with(:floor) is :sound(rounded_down) and loses_a_fit(job, rounded_down) {
      return :sound(rounded_down)
    }
  }

  nearest
}

// Whether some run of blocks fits a space when it's rounded down, and overruns it otherwise.
fn loses_a_fit(nearest: Job, rounded_down: Job) -> Bool {
  // The two jobs' runs and spaces are compared index for index. Each index stands for the same
  // ranks in size, or the same two edges, as long as the jobs have the same obstacles and pins.
  require nearest.wall.obstacles.size == rounded_down.wall.obstacles.size
  require which_are_pinned(nearest) == which_are_pinned(rounded_down)

  if nearest == rounded_down { return false }

  for axis in Axis.all {
    (near_runs, near_spaces) = (runs(nearest, axis), spaces(nearest, axis))
    down_spaces = spaces(rounded_down, axis)
    for i, run in runs(rounded_down, axis) {
      for j, space in down_spaces {
        if run <= space and near_runs[i] > near_spaces[j] { return true }
      }
    }
  }

  false
}

fn which_are_pinned(job: Job) -> List<Bool> { job.blocks.map(block => block.pin is not none) }

// The lengths of unpinned blocks in a line: of each one, of any two, and of any number that are
// next to each other in size. Other choices of three or more are too many to try.
fn runs(job: Job, axis: Axis) -> List<Int> {
  sizes = job.blocks.filter(block => block.pin is none).map(block => block.size(axis)).sorted()
  gap = job.wall.gap
  var lengths = copy sizes
  for last in 0..sizes.size {
    for first in 0..last {
      lengths.push(sizes[first] + gap + sizes[last])
      lengths.push(sizes[first..=last].sum() + (last - first) * gap)
    }
  }

  lengths
}

// The room between any two of the wall's edges, its obstacles and its pins.
fn spaces(job: Job, axis: Axis) -> List<Int> {
  var around = Surroundings.of(Layout.new(job.wall))
  around.blockers.append(job.blocks.filter_map(block => Neighbor.of_pinned(block, job.wall)))
  flanks = around.blockers.map(each => each.flanks(axis, 0))
  starts = [around.room.on(axis).low] + flanks.map(each => each[1])
  ends = [around.room.on(axis).high] + flanks.map(each => each[0])
  starts.flat_map(start => ends.map(end => end - start))
}
