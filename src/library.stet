// The file of saved ponds, challenges and entries. Several copies of the program may share it.
import io
import json { Json }
import ./entry { Entry, Outcome }
import ./gallery
import ./markbook { Markbook }
import ./scene { Flaw, Scene }

pub data Library { ponds: List<Scene>, entries: List<Entry> = [] }
Library is Json { is_saved = true }

pub type Problem = unreadable(Text) | flawed(name: Text, Flaw)

pub Problem is Shown {
  fn text(self) -> Text {
    match self {
      :unreadable(reason) => "the file isn't a list of ponds: {reason}"
      :flawed(name, flaw) => if name.is_blank() {
        flaw.message
      } else {
        "in {name}, {flaw.message}"
      }
    }
  }
}

// The name belongs to this pond in the file, or if that's none, only to one in the menu.
pub data Clash { name: Text, pond: Scene? }

// The student already has this entry for the challenge.
pub data Taken { entry: Entry, outcome: Outcome }

// The screen is frozen while a save waits for another copy to finish its own.
const longest_wait = 2s

// Returns what the file holds, which is nothing until it has been made.
pub fn load(file: Path) -> Library {
  contents = io.read(file) catch io.Error { reason: :missing, .. } { return parse(none) }
  parse(contents)
}

// Returns the built-in ponds and the saved ones, in the order that the menu lists them.
pub fn Library.menu(self) -> List<Scene> {
  var scenes = gallery.scenes()
  for scene in @ponds { put(edit scenes, scene) }
  scenes
}

pub fn Library.markbook(self) -> Markbook { Markbook.new(@menu(), @entries) }

// Adds the scene to what the file holds by now, and returns all of that. The names in `menu` are
// taken too, though the file may not have them. Fails with a Clash that `warned_of` doesn't cover.
pub fn save(file: Path, scene: Scene, warned_of: Clash?, menu: [Scene] = []) -> Library {
  claim if succeeds and warned_of?.name != scene.name {
    every other in menu { other.name != scene.name }
  }

  // What's written has every entry that was just read, and every pond but the one warned of.
  claim before encode(now) {
    last parse returned was
      and now.entries == was.entries
      and now.ponds.has(scene)
      and every pond in was.ponds {
        now.ponds.has(pond) or (warned_of?.pond == pond and pond.name == scene.name)
      }
  }

  check(scene)
  update(file, (edit library) => {
    name = scene.name
    if library.ponds.first_where(other => other.name == name) is some(pond)
        and warned_of?.pond != pond {
      fail Clash { name, pond }
    }

    if warned_of?.name != name and menu.any(other => other.name == name) {
      fail Clash { name, pond: none }
    }

    put(edit library.ponds, scene)
  })
}

// Adds the entry to what the file holds by now, and returns all of that.
pub fn hand_in(file: Path, entry: Entry, warned_of: Entry?) -> Library {
  // What's written has every pond that was just read, and every entry but the one warned of.
  claim before encode(now) {
    last parse returned was
      and now.ponds == was.ponds
      and now.entries.has(entry)
      and every other in was.entries { now.entries.has(other) or warned_of == other }
  }

  update(file, (edit library) => library.add_entry(entry, warned_of))
}

spec fn has_distinct_slots(entries: [Entry]) -> Bool {
  every i, entry in entries {
    every j, other in entries { i == j or entry.file_slot() != other.file_slot() }
  }
}

// Fails with Taken if the student has an entry for the challenge, other than `warned_of`. The whole
// entry is compared, since another copy may have replaced it since the warning.
fn Library.add_entry(edit self, entry: Entry, warned_of: Entry?) {
  claim @ponds == old @ponds
  claim every other in old @entries { @entries.has(other) or warned_of == other }
  claim every other in @entries { other == entry or (old @entries).has(other) }
  claim if succeeds { @entries.has(entry) }
  claim if fails {
    any other in old @entries {
      (other.file_slot() == entry.file_slot() or entry.shares_challenge_and_student(other))
        and warned_of != other
    }
  }

  // It never makes a pair of entries for which the file would be refused.
  claim if has_distinct_slots(old @entries) { has_distinct_slots(@entries) }

  // An older file may have several entries by this student. One that's spelled alike goes first.
  slot = entry.file_slot()
  found = @entries.find_where(other => other.file_slot() == slot)
    else @entries.find_where(other => entry.shares_challenge_and_student(other))
  if found is some(index) {
    earlier = @entries[index]
    if warned_of != earlier {
      fail Taken { entry: earlier, outcome: earlier.outcome(@menu()) }
    }

    @entries[index] = entry
  } else {
    @entries.push(entry)
  }
}

// Other copies wait while this changes the file. One that can't be read is left as it is.
fn update<E>(file: Path, change: readonly fn(edit Library) fails E) -> Library {
  var library = Library { ponds: [] }
  io.update(file, wait: longest_wait, contents => {
    library = parse(contents)
    change(edit library)
    encode(library)
  })

  library
}

fn encode(library: Library) -> List<u8> { (json.pretty(json.encode(library)) + "\n").into_bytes() }

// Puts the scene in place of the one that has its name, or else at the end.
pub fn put(edit scenes: List<Scene>, scene: Scene) {
  claim scenes.has(scene)
  claim every other in old scenes { other.name == scene.name or scenes.has(other) }
  claim every other in scenes { other == scene or (old scenes).has(other) }

  if scenes.find_where(other => other.name == scene.name) is some(index) {
    scenes[index] = scene
  } else {
    scenes.push(scene)
  }
}

// `contents` is none if there's no file.
fn parse(contents: [u8]?) -> Library {
  saved = contents else return Library { ponds: [] }
  library = json.decode_saved<Library>(saved) catch e { fail Problem.unreadable("{e}") }
  var names = Set<Text>()
  for scene in library.ponds {
    check(scene)
    if names.has(scene.name) { fail Problem.unreadable("two ponds are named {scene.name}") }
    names.add(scene.name)
  }

  var slots = Set<(Text, Text)>()
  for entry in library.entries {
    if not slots.add(entry.file_slot()) {
      fail Problem.unreadable("{entry.student} has two entries for {entry.challenge}")
    }
  }

  library
}

fn check(scene: Scene) {
  if scene.flaw() is some(flaw) { fail Problem.flawed(scene.name, flaw) }
}
