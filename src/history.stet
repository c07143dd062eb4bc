// How the pond was before each of its latest changes, so that they can be undone.
import ./layout { Layout, Spot }

const remembered_changes = 100

// All that a change can alter. The corks are in the order of their numbers.
pub data Arrangement { layout: Layout, corks: List<Spot>, lily: Spot? }

// The latest is last. The screen copies its state at every frame, so they're shared.
pub type History { pub readonly earlier: List<Frozen<Arrangement>> = [] }
  claim @earlier.size <= remembered_changes

pub spec fn History.ponds(self) -> [Arrangement] { @earlier.map(pond => pond.value) }

// Whether this is that history after a key that took the pond from `before` to `after`.
pub spec fn History.follows(self, past: History, before: Arrangement, after: Arrangement) -> Bool {
  @ponds() == if before == after { past.ponds() } else { (past.ponds() + [before]).last_items(100) }
}

pub fn History.new() -> History { History {} }

// A key that altered nothing isn't a change.
pub fn History.record(edit self, take before: Arrangement, after: Arrangement) {
  claim @follows(old self, old before, after)

  if before == after { return }
  if @earlier.size == remembered_changes { @earlier.remove(0) }
  @earlier.push(Frozen.of(before))
}

// Forgets the latest change, and returns how the pond was before it.
pub fn History.pop(edit self) -> Arrangement? {
  claim result == (old self).ponds().last()
  claim @ponds() == (old self).ponds()[..max((old @earlier).size - 1, 0)]

  (try @earlier.pop()).value
}
