// Builds many arrangements, and keeps the best balanced of those in the fewest groups.
import random
import ./balance
import ./block { Block }
import ./groups
import ./grow
import ./job { Job, Wall }
import ./layout { Layout }
import ./pair
import ./spots { Surroundings }

// Each attempt has its own generator, so more tries only ever add to the same arrangements.
pub fn attempt(job: Job, seed: Int, index: Int) -> Layout? {
  claim if result is some(layout) { layout.hangs(job.wall, job.blocks) }

  var rng = random.stream(seed, index)
  grow.arrange(job.wall, job.blocks, edit rng)
}

pub fn imbalance(layout: Layout) -> Int { balance.imbalance(layout.rects(), layout.wall.eye) }

// Staying together comes before balance.
spec fn is_as_good(a: Layout, b: Layout) -> Bool {
  groups.count(a) <= groups.count(b)
    and if groups.count(a) == groups.count(b) { imbalance(a) <= imbalance(b) }
}

// Lower is better.
fn rank(layout: Layout) -> (Int, Int) { (groups.count(layout), imbalance(layout)) }

// Returns none only if no attempt found room for every frame.
fn best_attempt(job: Job, seed: Int, tries: Size) -> Layout? {
  claim if result is some(best) { best.hangs(job.wall, job.blocks) }

  claim if result is some(best) {
    any index in 0..tries { attempt(job, seed, index) == best }
  }

  claim every index in 0..tries {
    if attempt(job, seed, index) is some(other) { result is some(best) and is_as_good(best, other) }
  }

  var best: Layout? = none
  for index in 0..tries {
    // Whichever attempt is kept, it hangs this job's blocks on its wall.
    invariant if best is some(kept) { kept.hangs(job.wall, job.blocks) }

    layout = attempt(job, seed, index) else continue
    if best is some(kept) and rank(kept) <= rank(layout) { continue }
    best = layout
  }

  best
}

// Studs draw heavy frames to them, which can leave no room for the rest. If that spoils every
// attempt, they're all made again without regard to studs.
fn best_random_layout(job: Job, seed: Int, tries: Size) -> Layout? {
  claim if result is some(best) { best.hangs(job.wall, job.blocks) }

  claim match best_attempt(job, seed, tries) {
    some(best) => result == best
    none => result?.placed == best_attempt(job.without_studs(), seed, tries)?.placed
  }

  // A frame can always have anchors, so knowing where the studs are never costs a fit.
  claim every index in 0..tries {
    if attempt(job.without_studs(), seed, index) is not none { result is not none }
  }

  if best_attempt(job, seed, tries) is some(best) { return best }
  if job.wall.studs.is_empty() { return none }
  (try best_attempt(job.without_studs(), seed, tries)).with_studs(job.wall.studs)
}

// Every attempt may put one of two blocks in the other's way, so then all their places are tried.
pub fn best_layout(job: Job, seed: Int, tries: Size) -> Layout? {
  claim if result is some(best) { best.hangs(job.wall, job.blocks) }

  claim match best_random_layout(job, seed, tries) {
    some(best) => result == best
    none => result == best_pair(job)
  }

  claim every index in 0..tries {
    if attempt(job.without_studs(), seed, index) is not none { result is not none }
  }

  // With two unpinned blocks, "no room" means that there's none.
  claim every fit: Layout {
    if pair.is_fit(fit, job.wall, job.blocks) { result is not none }
  }

  best_random_layout(job, seed, tries) else best_pair(job)
}

fn best_pair(job: Job) -> Layout? {
  claim if result is some(best) { pair.arrangements(job.wall, job.blocks).has(best) }
  claim every other in pair.arrangements(job.wall, job.blocks) {
    result is some(best) and is_as_good(best, other)
  }

  pair.arrangements(job.wall, job.blocks).min_by(layout => rank(layout))
}

pub fn fits_alone(wall: Wall, block: Block) -> Bool {
  empty = Layout.new(wall)
  Surroundings.of(empty).anywhere(block, wall.eye, []).any(corner => empty.has_room(block, corner))
}
