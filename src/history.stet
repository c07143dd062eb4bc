// How the pond was before each of its latest changes, so that they can be undone.
import ./layout { Layout, Spot }

const remembered_changes = 100

// All that a change can alter. The corks are in the order of their numbers.
pub data Arrangement { layout: Layout, corks: List<Spot>, lily: Spot? }

// The latest is last. The screen copies its state at every frame, so they're shared.
pub type History { pub readonly earlier: List<Frozen<Arrangement>> = [] }

pub fn History.new() -> History { History {} }

// A key that altered nothing isn't a change.
pub fn History.record(edit self, take before: Arrangement, after: Arrangement) {
  if before == after { return }
  if @earlier.size == remembered_changes { @earlier.remove(0) }
  @earlier.push(Frozen.of(before))
}

// Forgets the latest change, and returns how the pond was before it.
pub fn History.pop(edit self) -> Arrangement? { (try @earlier.pop()).value }
