import sim
import system { FakeDisk, FakeLog }
import tasks
import ./gallery
import ./layout { Layout, Spot }

with Fs, Disk, FileInfo, FileControl = FakeDisk.new(), Log = FakeLog.new()

const file = "ponds.json"

fn named(name: Str) -> Scene { Scene { name, hint: "", rhythm: 20, layout: Layout.new() } }

fn breakwater() -> Scene {
  gallery.scenes().first_where(scene => scene.name == "Breakwater") else panic("it's built in")
}

fn saved_names() -> List<Text> { load(file).map(scene => scene.name) }

test "every built-in pond is sound, and comes back as it was saved" {
  expect load(file) == []
  for scene in gallery.scenes() { _ = save(file, scene, may_replace: false) }
  expect load(file) == gallery.scenes()
}

test "a pond is replaced only if that's asked for" {
  _ = save(file, named("a"), may_replace: false)
  _ = save(file, named("b"), may_replace: false)
  slower = Scene { ..named("a"), rhythm: 9 }
  expect save(file, slower, may_replace: false) fails Problem.name_taken
  expect load(file) == [named("a"), named("b")]
  expect save(file, slower, may_replace: true) == [slower, named("b")]
  expect load(file) == [slower, named("b")]
}

test "a challenge that can't be played isn't saved" {
  var scene = breakwater()
  flaw = each(Flaw.all)
  lily = Spot { x: 34, y: 20 }
  match flaw {
    :no_name => scene.name = " "
    :no_dipper => scene.layout = Layout.new()
    :lily_aground => scene.layout.lay(each(:wall, :dipper), [lily])
    :fenced => scene.layout.lay(:wall, lily.neighbors())
    :cork_aground => {
      scene.layout.lay(:wall, [Spot { x: 5, y: 5 }])
      scene.corks = [Spot { x: 5, y: 5 }]
    }
  }

  expect scene.flaw() == flaw
  expect save(file, scene, may_replace: false) fails Problem.flawed(_, _)
  expect not Fs.files.has(file)
}

test "a damaged file is refused, and isn't saved over" {
  _ = save(file, breakwater(), may_replace: false)
  _ = save(file, named("Breakwater 2"), may_replace: false)
  (right, wrong) = each(
    (`"ponds"`, `"pools"`),
    (`"cycles": 8`, `"cycles": 0`),
    (`"cycles": 8`, `"cycles": 2.5`),
    (`"rhythm": 20`, `"rhythm": 26`),
    (`"x": 34`, `"x": 60`),
    (`"walls": 16`, `"walls": -1`),
    (".|", "#|"),
    (".|", ". "),
    (".|", ""),
    ("Breakwater 2", "Breakwater"),
  )

  damaged = Fs.files[file].replace(right, wrong)
  Fs.files[file] = damaged
  expect load(file) fails Problem(_)
  expect save(file, named("a"), may_replace: true) fails Problem(_)
  expect Fs.files[file] == damaged
}

test "teachers who save at the same time all keep their ponds" {
  simulate(only: [], () => {
    _ = tasks.map(["a", "b", "c"], name => save(file, named(name), may_replace: false).size)
  })

  expect saved_names().sorted() == ["a", "b", "c"]
}

test "a crash, a failing disk or a power cut doesn't lose a pond" {
  _ = save(file, named("a"), may_replace: false)
  simulate(() => sim.with_crashes(() => {
    _ = save(file, named("b"), may_replace: true) catch _ { return }
    Log.line("saved")
  }))

  Disk.restart(Sim.below(9))
  expect saved_names() == ["a", "b"] or (saved_names() == ["a"] and not Log.lines.has("saved"))
}
