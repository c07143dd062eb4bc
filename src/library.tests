import sim
import system { FakeDisk, FakeLog }
import tasks
import ./attempt { Challenge, Kit }
import ./layout { Layout, Spot, Tile }
import ./motor
import ./samples { built_in, entry_for, save_warned }
import ./trial { Goal }

with Fs, Disk, FileInfo, FileControl = FakeDisk.new(), Log = FakeLog.new()

const file = "ponds.json"

fn named(name: Str) -> Scene { Scene { name, hint: "", rhythm: 20, layout: Layout.new() } }

fn breakwater() -> Scene { built_in("Breakwater") }

fn saved_names() -> List<Text> { load(file).ponds.map(scene => scene.name) }

test "every built-in pond is sound, and comes back as it was saved" {
  expect load(file).ponds == []
  for scene in gallery.scenes() { _ = save(file, scene, none) }
  expect load(file).ponds == gallery.scenes()
}

test "a file from an earlier lesson is read as it was meant" {
  top_row = `"- = # .|.0-1=2.3` + ". ".repeat(52) + `"`
  other_rows = (`, "` + ". ".repeat(60) + `"`).repeat(39)
  sample = `{"ponds": [{"name": "Year 9", "hint": "Try a shelf.", "rhythm": 18, "layout": [`
    + top_row
    + other_rows
    + `], "corks": [{"x": 3, "y": 7}], "challenge": {"lily": {"x": 34, "y": 20}, `
    + `"goal": {"limit": 16, "cycles": 8}, "kit": {"walls": 1, "shelves": 2, "dippers": 3}}}]}`

  var pond = Layout.new()
  tiles = [
    Tile { floor: :shelf },
    Tile { floor: :shallows },
    Tile { floor: :wall },
    Tile { dipper: :bar },
    Tile { dipper: :point(0) },
    Tile { floor: :shelf, dipper: :point(1) },
    Tile { floor: :shallows, dipper: :point(2) },
    Tile { dipper: :point(3) },
  ]

  for x, tile in tiles { pond.set(Spot { x, y: 0 }, tile) }
  expect parse(sample).ponds == [
    Scene {
      name: "Year 9",
      hint: "Try a shelf.",
      rhythm: 18,
      layout: pond,
      corks: [Spot { x: 3, y: 7 }],
      challenge: Challenge {
        lily: Spot { x: 34, y: 20 },
        goal: Goal { limit: 16, cycles: 8 },
        kit: Kit { walls: 1, shelves: 2, dippers: 3 },
      },
    },
  ]
}

type Slot = first | second | third

// Its tiles are laid along the top row, where they can't fence the lily in.
data Save {
  slot: Slot,
  may_replace: Bool,
  hint: Text,
  rhythm: motor.Rhythm,
  tiles: List<(layout.Column, Tile)>,
  corks: List<Spot>,
  challenge: Challenge?,
}

fn Save.scene(self, suffix: Str) -> Scene {
  var pond = Layout.new(), challenge = @challenge
  for (x, tile) in @tiles { pond.set(Spot { x, y: 0 }, tile) }
  pond.lay(:dipper, [Spot { x: 0, y: 1 }])
  if edit challenge is some(terms) { terms.lily.y = max(terms.lily.y, 2) }
  corks = @corks.filter(spot => pond.at(spot).floor is not :wall)
  Scene {
    name: "{@slot.name}{suffix}",
    hint: @hint,
    rhythm: @rhythm,
    layout: pond,
    corks,
    challenge,
  }
}

type Saves = List<Save> where it.size <= 6

test "the file agrees with a plain map of ponds, whatever is saved" (saves: Saves, suffix: Text) {
  set_time_limit(120s)
  var model = Map<Slot, Scene>()
  for step in saves {
    scene = step.scene(suffix)
    if model.has(step.slot) and not step.may_replace {
      expect save(file, scene, none) fails Clash { .. }
    } else {
      clash = Clash { name: scene.name, pond: model.get(step.slot) }
      model[step.slot] = scene
      expect save(file, scene, if step.may_replace { clash } else { none }).ponds == model.values()
    }

    expect load(file).ponds == model.values()
  }
}

test "a pond is replaced only if that's asked for" {
  _ = save(file, named("a"), none)
  _ = save(file, named("b"), none)
  slower = Scene { ..named("a"), rhythm: 9 }
  expect save(file, slower, none) fails Clash { .. }
  expect load(file).ponds == [named("a"), named("b")]
  expect save_warned(file, slower).ponds == [slower, named("b")]
  expect load(file).ponds == [slower, named("b")]
}

test "a challenge that can't be played isn't saved" {
  var scene = breakwater()
  flaw = each(Flaw.all)
  lily = Spot { x: 34, y: 20 }
  match flaw {
    :no_name => scene.name = " "
    :no_dipper => scene.layout = Layout.new()
    :lily_aground => scene.layout.lay(each(:wall, :dipper), [lily])
    :fenced => scene.layout.lay(:wall, lily.neighbors())
    :cork_aground => {
      scene.layout.lay(:wall, [Spot { x: 5, y: 5 }])
      scene.corks = [Spot { x: 5, y: 5 }]
    }
  }

  expect scene.flaw() == flaw
  expect save(file, scene, none) fails Problem.flawed(_, _)
  expect not Fs.files.has(file)
}

test "a damaged file is refused, and isn't saved over" {
  _ = save(file, breakwater(), none)
  _ = save(file, named("Breakwater 2"), none)
  (right, wrong) = each(
    (`"ponds"`, `"pools"`),
    (`"cycles": 8`, `"cycles": 0`),
    (`"cycles": 8`, `"cycles": 2.5`),
    (`"rhythm": 20`, `"rhythm": 26`),
    (`"x": 34`, `"x": 60`),
    (`"walls": 16`, `"walls": -1`),
    (".|", "#|"),
    (".|", ". "),
    (".|", ""),
    ("Breakwater 2", "Breakwater"),
  )

  damaged = Fs.files[file].replace(right, wrong)
  Fs.files[file] = damaged
  expect load(file) fails Problem(_)
  expect save(file, named("a"), Clash { name: "a", pond: none }) fails Problem(_)
  expect Fs.files[file] == damaged
}

test "teachers who save at the same time all keep their ponds" {
  simulate(only: [], () => {
    _ = tasks.map(["a", "b", "c"], name => save(file, named(name), none).ponds.size)
  })

  expect saved_names().sorted() == ["a", "b", "c"]
}

test "a crash, a failing disk or a power cut doesn't lose a pond" {
  _ = save(file, named("a"), none)
  simulate(() => sim.with_crashes(() => {
    _ = save_warned(file, named("b")) catch _ { return }
    Log.line("saved")
  }))

  Disk.restart(Sim.below(9))
  expect saved_names() == ["a", "b"] or (saved_names() == ["a"] and not Log.lines.has("saved"))
}

test "an entry is replaced only if it's the very one that was warned of" {
  (first, second) = (entry_for(breakwater(), "Ann"), entry_for(breakwater(), "ANN", walls: 1))
  pass = entry_for(breakwater(), "Ann", has_passed: true)
  _ = hand_in(file, first, none)
  expect hand_in(file, second, none) fails Taken { outcome: :not_yet, .. }

  // Another copy gets in between the warning and the second Enter.
  _ = hand_in(file, pass, warned_of: first)
  expect hand_in(file, second, warned_of: first) fails Taken { outcome: :passed, .. }
  expect load(file) == Library { ponds: [], entries: [pass] }
  expect hand_in(file, second, warned_of: pass) == Library { ponds: [], entries: [second] }
}

type Step = saves(Save) | hands_in(Slot, Slot, is_shouted: Bool, is_warned: Bool, has_passed: Bool)
type Steps = List<Step> where it.size <= 6

test "the file agrees with plain maps of ponds and entries, whatever is handed in" (steps: Steps) {
  set_time_limit(120s)
  var ponds = Map<Slot, Scene>(), entries = Map<(Slot, Slot), Entry>()
  for number, step in steps {
    match step {
      :saves(pond) => {
        ponds[pond.slot] = pond.scene("")
        save_warned(file, pond.scene(""))
      }
      :hands_in(challenge, student, is_shouted, is_warned, has_passed) => {
        name = if is_shouted { student.name.upper_ascii() } else { copy student.name }
        var made =
          entry_for(Scene { ..breakwater(), name: challenge.name }, name, has_passed, number)
        made.corks = [Spot { x: number, y: 9 }]
        earlier = copy entries.get((challenge, student))
        if earlier is not none and not is_warned {
          expect hand_in(file, made, none) fails Taken { .. }
        } else {
          entries[(challenge, student)] = made
          expect hand_in(file, made, earlier).entries == entries.values()
        }
      }
    }

    expect load(file) == Library { ponds: ponds.values(), entries: entries.values() }
  }
}

test "a file with a damaged entry is refused, and nothing is written over it" {
  for name in ["Ann", "Bo"] { _ = hand_in(file, entry_for(breakwater(), name), none) }
  (right, wrong) = each(
    (`"Bo"`, `"ANN"`),
    (`"Bo"`, `"=1"`),
    (`"Bo"`, `""`),
    (`"has_passed"`, `"passed"`),
    (`"entries"`, `"entry"`),
    (`"cycles": 8`, `"cycles": 0`),
  )

  damaged = Fs.files[file].replace(right, wrong)
  Fs.files[file] = damaged
  expect load(file) fails Problem(_)
  expect hand_in(file, entry_for(breakwater(), "Cy"), none) fails Problem(_)
  expect save(file, named("a"), Clash { name: "a", pond: none }) fails Problem(_)
  expect Fs.files[file] == damaged
}

fn students() -> List<Text> { load(file).entries.map(entry => entry.student.lower_ascii()) }

test "of those who save and hand in at the same time, only a second of one name is stopped" {
  set_time_limit(120s)
  simulate(only: [], () => {
    stopped = tasks.map(["flo", "gus", "GUS", "teacher"], name => {
      if name == "teacher" {
        _ = save(file, named("a"), none)
      } else {
        _ = hand_in(file, entry_for(breakwater(), name), none) catch Taken(_) { return 1 }
      }

      0
    })

    expect stopped.sum() == 1
  })

  expect students().sorted() == ["flo", "gus"] and saved_names() == ["a"]
}

test "a crash, a failing disk or a power cut doesn't lose an entry" {
  set_time_limit(120s)
  _ = hand_in(file, entry_for(breakwater(), "a"), none)
  simulate(() => sim.with_crashes(() => {
    _ = hand_in(file, entry_for(breakwater(), "b"), none) catch _ { return }
    Log.line("handed in")
  }))

  Disk.restart(Sim.below(9))
  expect students() == ["a", "b"] or (students() == ["a"] and not Log.lines.has("handed in"))
}

// Each row has ways to type the middle of "Li…z". The rows are in the order that those are listed.
const spellings: List<List<Text>> = [
  [" ", "  ", "\u{a0}", "\t\u{3000} "],
  ["e", "E"],
  ["ii", "ıİ"],
  ["i", "I", "ı", "İ", "I\u{307}", "i\u{307}"],
  ["l"],
  ["ss", "ß"],
  [""],
  ["é", "E\u{301}"],
  ["í", "Í", "ı\u{301}", "İ\u{301}"],
  ["ė"],
  ["\u{456}"],  // a Cyrillic look-alike of i
  ["ị", "İ\u{323}"],
  ["\u{200b}"],
]

test "names are matched and sorted by their letters, however each is typed" {
  set_time_limit(120s)
  made = entry_for(breakwater(), "Ann")
  (row, other_row) = (each(0..spellings.size), each(0..spellings.size))
  for part in spellings[row] {
    for other_part in spellings[other_row] {
      first = Entry { ..made, student: "Li{part}z" }
      second = Entry { ..made, student: "LI{other_part}Z" }
      var library = Library { ponds: [], entries: [first] }
      if row == other_row {
        expect library.add_entry(second, none) fails Taken { .. }
      } else {
        library.add_entry(second, none)
        expect library.entries == [first, second]
      }

      top = Markbook.new([], [first, second]).rows[0].entry.student
      expect top == if row <= other_row { first.student } else { second.student }
    }
  }
}
