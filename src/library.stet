// The file of saved ponds and challenges. Several copies of the program may share it.
import io
import json { Json }
import ./scene { Flaw, Scene }

data Library { ponds: List<Scene> }
Library is Json { is_saved = true }

pub type Problem = unreadable(Text) | flawed(name: Text, Flaw) | name_taken | name_in_menu

pub fn Problem.message(self) -> Text {
  match self {
    :unreadable(reason) => "the file isn't a list of ponds: {reason}"
    :flawed(name, flaw) => if name.is_blank() { flaw.message } else { "in {name}, {flaw.message}" }
    :name_taken | :name_in_menu => "another pond has that name"
  }
}

// The screen is frozen while a save waits for another copy to finish its own.
const longest_wait = 2s

// Returns the saved ponds, of which there are none until the file has been made.
pub fn load(file: Path) -> List<Scene> {
  contents = io.read(file) catch io.Error { reason: :missing, .. } { return [] }
  parse(contents)
}

// Adds the scene to what the file holds by now, and returns all of that. A file that can't be read
// is left as it is. The names in `menu` are taken too, though the file may not have them.
pub fn save(file: Path, scene: Scene, may_replace: Bool, menu: [Scene] = []) -> List<Scene> {
  claim if succeeds and not may_replace {
    every other in menu { other.name != scene.name }
  }

  check(scene)
  var ponds = List<Scene>()
  io.update(file, wait: longest_wait, contents => {
    ponds = if contents is some(saved) { parse(saved) } else { [] }
    if not may_replace and ponds.any(pond => pond.name == scene.name) { fail Problem.name_taken }
    if not may_replace and menu.any(pond => pond.name == scene.name) { fail Problem.name_in_menu }
    put(edit ponds, scene)
    (json.pretty(json.encode(Library { ponds })) + "\n").into_bytes()
  })

  ponds
}

// Puts the scene in place of the one that has its name, or else at the end.
pub fn put(edit scenes: List<Scene>, scene: Scene) {
  claim scenes.has(scene)
  claim every other in old scenes { other.name == scene.name or scenes.has(other) }
  claim every other in scenes { other == scene or (old scenes).has(other) }

  if scenes.find_where(other => other.name == scene.name) is some(index) {
    scenes[index] = scene
  } else {
    scenes.push(scene)
  }
}

fn parse(contents: [u8]) -> List<Scene> {
  library = json.decode_saved<Library>(contents) catch e { fail Problem.unreadable("{e}") }
  var names = Set<Text>()
  for scene in library.ponds {
    check(scene)
    if names.has(scene.name) { fail Problem.unreadable("two ponds are named {scene.name}") }
    names.add(scene.name)
  }

  library.ponds
}

fn check(scene: Scene) {
  if scene.flaw() is some(flaw) { fail Problem.flawed(scene.name, flaw) }
}
