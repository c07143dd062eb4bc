// A pond that's ready to be opened, which may be a challenge.
import ./attempt { Challenge, Terms }
import ./fence
import ./layout { Layout, Spot }
import ./motor { Rhythm }

pub data Scene {
  name: Text,
  hint: Text,
  rhythm: Rhythm,
  layout: Layout,
  corks: List<Spot> = [],
  challenge: Challenge? = none,
}

// Whether the menu has a challenge of this name, with just these terms.
pub spec fn offers(menu: [Scene], name: Str, terms: Terms) -> Bool {
  any scene in menu {
    scene.name == name
      and scene.layout == terms.setup
      and scene.rhythm == terms.rhythm
      and scene.challenge == terms.challenge
  }
}

pub fn has_terms(menu: [Scene], name: Str, terms: Terms) -> Bool {
  claim result == offers(menu, name, terms)

  menu.any(scene => scene.name == name and scene.terms() == terms)
}

pub fn Scene.terms(self) -> Terms? {
  Terms { challenge: try @challenge, setup: @layout, rhythm: @rhythm }
}

pub table Flaw | message: Str {
  no_name      | "a pond needs a name"
  cork_aground | "a cork is on a wall"
  lily_aground | "the lily is on a wall or a dipper"
  no_dipper    | "a challenge needs a dipper"
  fenced       | "a wall already parts the lily from a dipper"
}

// Returns what would keep this scene from being played, if anything.
pub fn Scene.flaw(self) -> Flaw? {
  if @name.is_blank() { return :no_name }
  if @corks.any(spot => @layout.at(spot).floor is :wall) { return :cork_aground }
  lily = (try @challenge).lily
  if @layout.at(lily).floor is :wall or @layout.at(lily).dipper is not none { return :lily_aground }
  if @layout.dippers().is_empty() { return :no_dipper }
  if fence.farthest_dipper(@layout, lily) is none { return :fenced }
  none
}
