// Finds whether rounding a job's lengths has closed a space that its frames fill exactly.
import ./geometry { Axis }
import ./job { Job }
import ./layout { Layout }
import ./neighbors { Neighbor }
import ./spots { Surroundings }

// The two are readings of one job file.
pub fn is_lost(nearest: Job, rounded_down: Job) -> Bool {
  if nearest == rounded_down { return false }

  for axis in Axis.all {
    (near_runs, near_spaces) = (runs(nearest, axis), spaces(nearest, axis))
    down_spaces = spaces(rounded_down, axis)
    for i, run in runs(rounded_down, axis) {
      for j, space in down_spaces {
        if run <= space and near_runs[i] > near_spaces[j] { return true }
      }
    }
  }

  false
}

// The lengths of unpinned blocks in a line: of each one, of any two, and of any number that are
// next to each other in size. Other choices of three or more are too many to try.
fn runs(job: Job, axis: Axis) -> List<Int> {
  sizes = job.blocks.filter(block => block.pin is none).map(block => block.size(axis)).sorted()
  gap = job.wall.gap
  var lengths = copy sizes
  for last in 0..sizes.size {
    for first in 0..last {
      lengths.push(sizes[first] + gap + sizes[last])
      lengths.push(sizes[first..=last].sum() + (last - first) * gap)
    }
  }

  lengths
}

// The room between any two of the wall's edges, its obstacles and its pins.
fn spaces(job: Job, axis: Axis) -> List<Int> {
  var around = Surroundings.of(Layout.new(job.wall))
  around.blockers.append(job.blocks.filter_map(block => Neighbor.of_pinned(block, job.wall)))
  flanks = around.blockers.map(each => each.flanks(axis, 0))
  starts = [around.room.on(axis).low] + flanks.map(each => each[1])
  ends = [around.room.on(axis).high] + flanks.map(each => each[0])
  starts.flat_map(start => ends.map(end => end - start))
}
