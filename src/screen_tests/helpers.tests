// What the tests in this folder share: ways to start a Screen, to type into it, to read what it
// shows, and to read and write its file. A Screen runs the view with no terminal.
import colors { ColorSupport }
import io
import json
import extra/term_ui as ui
import extra/tui
import ../app { App }
import ../attempt { Challenge, Kit }
import ../entry { Entry }
import ../gallery
import ../layout { Layout, Spot }
import ../library
import ../menu { Menu }
import ../samples { built_in, entry_for }
import ../scene { Scene }
import ../trial { Goal }
import ../tank { Tank }
import ../view
import ../workspace { frames_per_second }

pub data Screen {
  app: App,
  session: ui.Session,
  size: (Int, Int) = (80, 24),
  palette: ColorSupport = :true_color,
}

// Starts in a plain pond named One dipper, which comes first in the menu. It doesn't read the file.
pub fn Screen.with_one_dipper(size: (Int, Int) = (80, 24)) -> Screen {
  var pond = Layout.new()
  pond.lay(:dipper, [Spot { x: 12, y: 20 }])
  plain = Scene { name: "One dipper", hint: "Watch it.", rhythm: 15, layout: pond }
  Screen {
    app: App.new(Menu { scenes: [plain] + gallery.scenes() }),
    session: ui.Session.new(size),
    size,
  }
}

// The lily is at 18,20, with the cursor on it, and moves by about 0.6 mm in the open.
pub fn Screen.with_challenge(limit: Int) -> Screen {
  var screen = Screen.with_one_dipper()
  screen.app.menu.scenes[0].challenge = Challenge {
    lily: Spot { x: 18, y: 20 },
    goal: Goal { limit, cycles: 2 },
    kit: Kit { walls: 4, shelves: 0, dippers: 0 },
  }

  screen.press("o\rHHhh")
  screen
}

// Starts a copy of the program on the file as it is now.
pub fn Screen.from_file() -> Screen {
  Screen { app: App.start(library.load("ponds.json")), session: ui.Session.new((80, 24)) }
}

pub fn Screen.in_empty_pond() -> Screen {
  var screen = Screen.from_file()
  screen.open("Empty pond")
  screen
}

pub fn Screen.after_first_lesson() -> Screen {
  write_first_lesson()
  Screen.from_file()
}

pub fn Screen.frame(edit self) -> tui.Frame {
  @session.render((edit provider) => with ui.View = edit provider {
    view.show(edit @app, "ponds.json", @palette, @size)
  })
}

// Types the keys, and returns the text that's then on the screen.
pub fn Screen.press(edit self, typed: Str) -> ignorable Text {
  @session.send_keys(typed)
  @frame().text()
}

// Lets this much time pass, a frame at a time.
pub fn Screen.wait(edit self, time: Duration) -> ignorable Text {
  var text = @press("")
  for _ in 0..time.ms() * frames_per_second / 1000 {
    @session.advance(1s / frames_per_second)
    text = @press("")
  }

  text
}

pub fn Screen.resize(edit self, columns: Int, rows: Int) -> ignorable Text {
  @size = (columns, rows)
  @session.resize(@size)
  @press("")
}

// In a form, Ctrl-U clears a field.
pub const clear = "\x15"

pub const all_keys: List<Text> = [
  "h", "j", "k", "l", "H", "J", "K", "L", " ", "\t", "\r", "\x1b", "\x1b[A", "\x1b[B", "\x1b[F",
  "\x15", "w", "s", "a", "d", "b", "x", "c", "y", "+", "-", "m", "e", "p", ".", "r", "o", "v", "?",
  "7", "u",
]

pub type Presses = List<u8> where it.size <= 40

pub fn Screen.tank(self) -> read Tank { @app.workspace.tank() }

pub fn Screen.level(self, x: Int, y: Int) -> Int { @tank().water.level_at(Spot { x, y }) }

// Types the key on each of these tiles.
pub fn Screen.press_at(edit self, key: Str, tiles: [(Int, Int)]) -> ignorable Text {
  for (x, y) in tiles {
    @app.workspace.cursor = Spot { x, y }
    @press(key)
  }

  @press("")
}

pub fn Screen.lay_wall(edit self, from: (Int, Int), to: (Int, Int)) -> ignorable Text {
  @press_at(" ", [from])
  @press_at("w", [to])
}

pub fn Screen.wait_to_pass(edit self) {
  for _ in 0..20 {
    if @wait(1s).contains("Passed!") { return }
  }

  panic("it didn't pass within 20 seconds")
}

pub fn Screen.pass_breakwater(edit self) {
  @open("Breakwater")
  @lay_wall((32, 20), (39, 13))
  @lay_wall((32, 20), (39, 27))
  @wait_to_pass()
}

// Opens the menu and selects the pond.
pub fn Screen.choose(edit self, name: Str) {
  @press("o")
  @app.menu.chosen = @app.menu.position_of(name) else panic("it's in the menu")
}

pub fn Screen.open(edit self, name: Str) -> ignorable Text {
  @choose(name)
  @press("\r")
}

// Opens a challenge to be changed, and types the keys in the pond.
pub fn Screen.change(edit self, name: Str, typed: Str = "") {
  @choose(name)
  @press("e{typed}")
}

pub fn Screen.open_entry(edit self, student: Str) -> ignorable Text {
  @choose("Breakwater")
  position =
    entry_lines(@press("c")).find_where(line => line.starts_with(student)) else panic("it's listed")
  @press("\x1b[B".repeat(position) + "\r")
}

// These two look at a dialog, and then go back to the pond.
pub fn Screen.class_list(edit self, name: Str) -> List<Text> {
  @choose(name)
  lines = entry_lines(@press("c"))
  expect @press("\x1b").contains("Open a pond")
  @press("\x1b")
  lines
}

pub fn Screen.menu_line(edit self, name: Str) -> Text {
  @choose(name)
  lines = dialog_lines(@press(""))
  @press("\x1b")
  lines.first_where(line => line.starts_with(name)) else panic("it's selected")
}

pub const prompt = "Press Enter again to replace it."

// How long each stage of a warning's countdown takes. A stage's timer only starts in the pass after
// the one before has fired, so one jump of the clock would get through just the first.
const countdown_stages = [1ms, 1s, 20ms]

// Types the keys, and gives any warning its second. The pond skips most of those frames.
pub fn Screen.press_and_count_down(edit self, typed: Str) -> ignorable Text {
  var text = @press(typed)
  for time in countdown_stages {
    @session.advance(time)
    text = @press("")
  }

  text
}

pub fn Screen.confirm(edit self) -> ignorable Text {
  expect @press_and_count_down("").contains(prompt)
  @press("\r")
}

// Types the keys in the form, and saves under the same name.
pub fn Screen.save_over(edit self, typed: Str = "") {
  @press("v{typed}\r")
  expect @confirm().contains("Saved.")
}

pub const uncounted = "Handed in, but it won't count: this challenge has changed or gone."

pub fn Screen.hand_in(edit self, name: Str, counts: Bool = true) -> ignorable Text {
  text = @press("v{clear}{name}\r")
  expect text.contains(if counts { "Handed in as {name.trim()}." } else { uncounted })
  text
}

pub fn status(text: Str) -> Text { text.lines()[21].trim() }

// Whether the panel shows this number beside this title.
pub fn has_count(text: Str, title: Str, count: Int) -> Bool {
  text.lines().any(line => line.contains(title) and line.trim().ends_with(" {count}"))
}

pub fn has_walls_left(text: Str, count: Int) -> Bool { has_count(text, "Wall left", count) }

// Returns the lines within a dialog's frame, with one space between words.
pub fn dialog_lines(text: Str) -> List<Text> {
  text.lines().filter_map(line => line.split_text("│").get(1)?.words().list().join(" "))
}

pub fn entry_lines(text: Str) -> List<Text> {
  dialog_lines(text)
    .filter(line => ["Passed", "Not yet", "Other terms"].any(title => line.contains(title)))
}

pub fn saved_ponds() -> List<Scene> { library.load("ponds.json").ponds }

pub fn saved_entries() -> List<Entry> { library.load("ponds.json").entries }

// Returns what --results would print.
pub fn results() -> Text { library.load("ponds.json").markbook().to_csv() }

// Returns the lines of that after the first.
pub fn result_rows() -> List<Text> { results().lines()[1..].map(line => copy line) }

// Replaces the file, with none of the checks that a save or a hand-in makes.
pub fn write_by_hand(ponds: [Scene], entries: [Entry]) {
  io.save("ponds.json", json.encode(library.Library { ponds, entries }))
}

data Work { student: Text, has_passed: Bool, walls: List<(Int, Int, Int, Int)> }

// Writes the file that the first lesson, in handing_in.tests, leaves.
pub fn write_first_lesson() {
  for work in [
    Work { student: "Ann", has_passed: true, walls: [(31, 20, 34, 17), (31, 20, 34, 23)] },
    Work { student: "Bo", has_passed: true, walls: [(32, 20, 39, 13), (32, 20, 39, 27)] },
    Work { student: "Cy", has_passed: false, walls: [(20, 0, 20, 4)] },
  ] {
    var made = entry_for(built_in("Breakwater"), work.student, work.has_passed)
    for (x, y, to_x, to_y) in work.walls { made.pieces.lay(:wall, samples.line(x, y, to_x, to_y)) }

    _ = library.hand_in("ponds.json", made, none)
  }
}

// The class list for that lesson.
pub const first_list: List<Text> = ["Ann Passed 7", "Bo Passed 15", "Cy Not yet 5"]
