// A Session runs the view with no terminal.
import ./layout { Spot }

type Screen { app: App, session: ui.Session }

fn Screen.new(size: (Int, Int) = (80, 24)) -> Screen {
  Screen { app: App.new(), session: ui.Session.new(size) }
}

// Types the keys, and returns the text that's then on the screen.
fn Screen.press(edit self, typed: Str) -> ignorable Text {
  @session.send_keys(typed)
  @session.render((edit provider) => with ui.View = edit provider { show(edit @app) }).text()
}

test "the cursor moves by arrows or letters, and further with Shift" {
  var screen = Screen.new()
  expect screen.press("\x1b[C\x1b[Bll").contains("33,21: deep water, 16 mm")
  expect screen.press("K\x1b[1;2D").contains("28,16:")
}

test "walls and shelves are laid and erased at the cursor" {
  var screen = Screen.new()
  expect screen.press("w").contains("30,20: wall")
  expect screen.press("ls").contains("31,20: shelf, 9 mm")
  expect screen.press("a").contains("31,20: shallows, 4 mm")
  expect screen.press("x").contains("31,20: deep water")
  expect screen.app.layout.at(Spot { x: 30, y: 20 }).floor == :wall
}

test "a terminal that's too small says so, and can still quit" {
  var screen = Screen.new(each((79, 24), (80, 23)))
  expect screen.press("").contains("at least 80 by 24")
  screen.press("q")
  expect screen.session.has_quit()
}
