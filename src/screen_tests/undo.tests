// What u takes back, and what it leaves alone.
import system { FakeDisk }
import ../layout { Layout, Piece, Spot }
import ../samples { save_warned }
import ./helpers { Presses, Screen, clear, has_walls_left, saved_entries }

with Fs, Disk, FileInfo, FileControl = FakeDisk.new()

// Returns the pond that has only this piece in it, on these tiles.
fn pond_with(piece: Piece, tiles: [(Int, Int)]) -> Layout {
  var pond = Layout.new()
  pond.lay(piece, tiles.map(((x, y)) => Spot { x, y }))
  pond
}

fn Screen.cork_tiles(self) -> List<(Int, Int)> {
  @app.workspace.corks.map(cork => (cork.spot.x, cork.spot.y))
}

type Pond = (Layout, List<(Int, Int)>, Spot?)

// Reads the pond without `App.arrangement`, which is under test.
fn Screen.pond(self) -> Pond { (@tank().layout, @cork_tiles(), @app.workspace.lily?.spot) }

test "u takes back a cork, then a whole stroke, and then nothing" {
  var screen = Screen.in_empty_pond()
  screen.lay_wall((10, 10), (10, 30))
  screen.press_at("c", [(20, 20)])
  expect screen.press("u").contains("Undone.") and screen.app.workspace.corks.is_empty()
  expect screen.tank().layout == pond_with(:wall, List.filled_by(21, i => (10, 10 + i)))
  expect screen.press("u").contains("Undone.") and screen.tank().layout == Layout.new()
  expect screen.press("u").contains("Nothing to undo.") and screen.tank().layout == Layout.new()
}

test "u brings back the floor, the lily and the cork that a wall covered, with its number" {
  var screen = Screen.in_empty_pond()
  screen.press_at(" ", [(10, 20)])
  screen.press_at("a", [(14, 20)])
  screen.press_at("c", [(12, 20), (40, 20)])
  screen.press_at("y", [(13, 20)])
  screen.lay_wall((8, 20), (16, 20))
  expect screen.cork_tiles() == [(40, 20)] and screen.app.workspace.lily is none
  screen.press("u")
  expect screen.tank().layout == pond_with(:shallows, List.filled_by(5, i => (10 + i, 20)))
  expect screen.app.workspace.lily?.spot == Spot { x: 13, y: 20 }
  expect screen.cork_tiles() == [(12, 20), (40, 20)]
}

test "u takes back a dipper's lag a quarter at a time, and leaves its ripples and the rhythm" {
  var screen = Screen.in_empty_pond()
  text = screen.press("dd+d")
  expect text.contains("30,20: dipper, 2/4 of a cycle late") and text.contains("2.1 Hz")
  screen.wait(500ms)

  // Esc clears the notice from the status line.
  screen.press("u")
  expect screen.press("\x1b").contains("30,20: dipper, 1/4 of a cycle late")
  screen.press("u")
  expect screen.press("\x1b").contains("30,20: dipper in deep water")
  screen.press("u")
  expect screen.press("\x1b").contains("30,20: deep water") and screen.level(45, 20) == 0
  expect screen.wait(1s).contains("2.1 Hz") and screen.level(45, 20) != 0
}

test "u gives back the count of pieces, and skips presses that were refused or altered nothing" {
  var screen = Screen.from_file()
  screen.open("Breakwater")
  expect has_walls_left(screen.lay_wall((20, 0), (20, 4)), 11)
  screen.press_at(" ", [(20, 0)])
  expect has_walls_left(screen.press_at("x", [(20, 1)]), 13)
  expect screen.lay_wall((22, 0), (22, 19)).contains("don't have that much wall")
  screen.press("\x1b")
  screen.press_at("x", [(25, 5)])
  expect has_walls_left(screen.press("u"), 11)
  expect has_walls_left(screen.press("u"), 16)
}

test "u goes back through the last 100 changes" {
  set_time_limit(120s)
  var screen = Screen.in_empty_pond()
  screen.press_at("w", List.filled_by(101, i => (i % 60, i / 60)))
  for _ in 0..100 { expect screen.press("u").contains("Undone.") }
  expect screen.tank().layout == pond_with(:wall, [(0, 0)])
  expect screen.press("u").contains("Nothing to undo.")
  expect screen.tank().layout == pond_with(:wall, [(0, 0)])
}

test "u is a letter in the form, and after a save it changes the pond but not the file" {
  var screen = Screen.in_empty_pond()
  screen.press_at("w", [(10, 10)])
  expect screen.press("v{clear}Tub\r").contains("Saved.")
  file = Fs.files["ponds.json"]
  expect screen.press("u").contains("Ripple Pond: Tub") and screen.tank().layout == Layout.new()
  expect Fs.files["ponds.json"] == file
  screen.open("Tub")
  expect screen.tank().layout == pond_with(:wall, [(10, 10)])
}

test "u leaves the water, the switches, the cursor, the mark and the graphs that it didn't move" {
  var screen = Screen.with_one_dipper()
  screen.press("HHclyLw")
  screen.wait(1s)
  screen.press("+mepj ll\t")
  before = screen.app.workspace
  expect before.corks[0].motion() > 0 and before.lily?.motion() != 0
  screen.press("u")
  (after, tank) = (screen.app.workspace, screen.tank())
  expect tank.layout == screen.app.menu.scenes[0].layout
  expect tank.water == before.tank().water and tank.motor == before.tank().motor
  expect after.is_paused and after.shows_exposure and after.exposure == before.exposure
  expect (after.cursor, after.mark, after.shape) == (before.cursor, before.mark, before.shape)
  expect after.corks == before.corks and after.lily == before.lily
}

fn is_first_cork_still(text: Str) -> Bool {
  line = text.lines().first_where(row => row.contains("Cork 1")) else panic("it has a graph")
  line.contains("±0.00 mm")
}

test "a cork that u brings back starts with a flat graph" {
  set_time_limit(120s)
  var screen = Screen.in_empty_pond()
  screen.press("d")
  screen.press_at("c", [(35, 20)])
  screen.wait(2s)
  expect not is_first_cork_still(screen.press("p"))
  expect not screen.press("c").contains("Cork 1") and is_first_cork_still(screen.press("u"))
  screen.press("p")
  expect not is_first_cork_still(screen.wait(1s))
}

test "with nothing to undo, u only says so" {
  var screen = Screen.with_challenge(limit: 100)
  expect screen.wait(4s).contains("Passed!")
  screen.press(" l")
  (tank, mark) = (copy screen.tank(), screen.app.workspace.mark)
  text = screen.press("u")
  expect text.contains("Nothing to undo.") and text.contains("Passed!")
  expect screen.tank() == tank and screen.app.workspace.mark == mark
}

test "undoing a tile neither keeps a pass nor brings one back, and undoing a cork keeps it" {
  set_time_limit(120s)
  var screen = Screen.with_challenge(limit: 100)
  screen.press("KKw")
  screen.wait_to_pass()
  expect screen.press("lcu").contains("Passed!")
  text = screen.press(each("u", "wu"))
  expect text.contains("Counting in 3 s") and text.contains("0/2")
  save_warned("ponds.json", screen.app.menu.scenes[0])
  screen.hand_in("Ann")
  expect not saved_entries()[0].has_passed
}

test "u opens a fence, and puts one back" {
  var screen = Screen.with_challenge(limit: 100)
  expect screen.press("hwlkwljwhjw").contains("Fenced in")
  expect screen.press("xu").contains("Fenced in")
  expect screen.press("u").contains("Gap too narrow")
  expect screen.press("uuu").contains("Counting in")
}

test "a hand-in isn't undone, and what came before it can be" {
  var screen = Screen.from_file()
  screen.open("Breakwater")
  screen.press("wlw")
  screen.hand_in("Lulu")
  file = Fs.files["ponds.json"]
  expect has_walls_left(screen.press("uu"), 16) and screen.press("u").contains("Nothing to undo.")
  expect Fs.files["ponds.json"] == file and screen.app.student == "Lulu"
  expect screen.menu_line("Breakwater") == "Breakwater 0 of 1 passed challenge"
}

test "there's nothing to undo once a pond is opened, to be played or edited or from an entry" {
  var screen = Screen.after_first_lesson()
  screen.open(each("Empty pond", "Breakwater"))
  screen.press("wlw")
  match each(0..3) {
    0 => screen.open("Breakwater")
    1 => screen.change("Breakwater")
    else => screen.open_entry("Cy")
  }

  opened = screen.pond()
  expect screen.press("u").contains("Nothing to undo.") and screen.pond() == opened
}

test "u doesn't reach the pond through a dialog, and still works after one" {
  var screen = Screen.from_file()
  screen.open("Breakwater")
  screen.press("w{each("?", "o", "oc", "v")}u")
  screen.press("\x1b")
  expect has_walls_left(screen.press("\x1b"), 15)
  expect has_walls_left(screen.press("u"), 16)
}

const pond_keys: List<Text> = [
  "w", "s", "a", "x", "d", "b", "c", "c", "y", "h", "l", "j", " ", "\t", "+", "m", "r", "u", "u",
]

test "whatever is typed, u retraces each pond that there has been" (
  presses: Presses,
  is_challenge: Bool,
) {
  set_time_limit(120s)
  var screen = if is_challenge {
    Screen.with_challenge(limit: 10)
  } else {
    Screen.with_one_dipper()
  }

  var ponds: List<Pond> = [screen.pond()]
  for press in presses {
    key = pond_keys[press % pond_keys.size]
    text = screen.press(key)
    if key == "u" {
      expect text.contains(if ponds.size > 1 { "Undone." } else { "Nothing to undo." })
      ponds.truncate(max(ponds.size - 1, 1))
      expect screen.pond() == ponds.last()
    } else if screen.pond() != ponds.last() {
      ponds.push(screen.pond())
    }
  }

  for pond in reverse ponds {
    expect screen.pond() == pond
    screen.press("u")
  }

  expect screen.app.notice?.text == "Nothing to undo." and Fs.files.is_empty()
}
