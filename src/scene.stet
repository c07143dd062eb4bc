// A pond that's ready to be opened, which may be a challenge.
import ./attempt { Challenge }
import ./layout { Layout, Spot }
import ./motor { Rhythm }

pub data Scene {
  name: Text,
  hint: Text,
  rhythm: Rhythm,
  layout: Layout,
  corks: List<Spot> = [],
  challenge: Challenge? = none,
}
