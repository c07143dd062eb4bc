// What each key does.
import extra/term_ui as ui
import extra/tui { Key }
import ./app { App }
import ./workspace { Workspace }

// How many tiles the cursor moves while Shift is held.
const stride = 5

data Direction { arrow: Key, letter: Char, capital: Char, right: Int, down: Int }

const directions = [
  Direction { arrow: :left, letter: 'h', capital: 'H', right: -1, down: 0 },
  Direction { arrow: :down, letter: 'j', capital: 'J', right: 0, down: 1 },
  Direction { arrow: :up, letter: 'k', capital: 'K', right: 0, down: -1 },
  Direction { arrow: :right, letter: 'l', capital: 'L', right: 1, down: 0 },
]

// The keys that are always shown below the pond.
pub const reminders: List<List<(Text, Text)>> = [
  [
    ("arrows", "move"),
    ("space", "mark"),
    ("w", "wall"),
    ("s", "shelf"),
    ("a", "shallows"),
    ("d", "dipper"),
    ("b", "bar"),
    ("x", "erase"),
  ],
  [
    ("c", "cork"),
    ("+-", "rhythm"),
    ("m", "motor"),
    ("e", "exposure"),
    ("o", "open"),
    ("v", "save/hand in"),
    ("?", "help"),
    ("q", "quit"),
  ],
]

pub const explanations: List<(Text, Text)> = [
  ("arrows hjkl", "move the pink cursor, five tiles at a time with Shift"),
  ("space", "mark a spot, so that the next piece reaches from there"),
  ("tab  esc", "make the mark a line, box, wedge or oval; drop it"),
  ("w", "wall, which no ripple crosses"),
  ("s  a", "shelf, at 3/4 speed; shallows, at 1/2 speed"),
  ("d", "dipper; again to make it lag by a quarter of a cycle"),
  ("b", "bar, a line of which makes straight ripples"),
  ("x  u", "erase; undo the latest change, and then the one before"),
  ("c  y", "float or pick up a cork; the lily, for a new challenge"),
  ("+  -  m", "quicken or slow the dippers; stop or start their motor"),
  ("e", "long exposure, in which calm water is dark"),
  ("p  .  r", "pause; go on by one frame; still the water"),
  ("o  v", "open a pond; save it, or hand in your work on a challenge"),
]

pub fn handle(edit app: App) {
  claim never uses files  // Only a dialog reads or writes the saved ponds.

  ui.intercept_keys(event => {
    keeps_notice = event is :key(:enter, _) and app.notice?.outlasts_enter == true
    if not keeps_notice { app.notice = none }
    false
  })

  handle_cursor(edit app.workspace)
  if handle_changes(edit app.workspace) is some(text) { app.notify(text) }
  handle_controls(edit app.workspace)
  if app.workspace.is_paused and is_typed('.') { app.advance_frame() }
  if is_typed('v') {
    if app.workspace.bench is :challenge(_) { app.begin_handing_in() } else { app.begin_saving() }
  }

  if is_typed('o') { app.dialog = :menu }
  if is_typed('?') { app.dialog = :help }
  if is_typed('q') { ui.quit() }
}

// Keeps every key from the dialogs, but leaves the event loop those that stop it or redraw.
pub fn handle_only_quit() {
  ui.intercept_keys(event => {
    if event is :key(:char('q'), :plain) { ui.quit() }
    event is not :key(:char('c' | 'z' | 'l'), :ctrl)
  })
}

fn handle_cursor(edit workspace: Workspace) {
  for way in directions {
    if ui.is_pressed(way.arrow) or is_typed(way.letter) {
      workspace.move_cursor(way.right, way.down)
    }

    if ui.is_pressed(way.arrow, mods: :shift) or is_typed(way.capital) {
      workspace.move_cursor(way.right * stride, way.down * stride)
    }
  }

  if is_typed(' ') { workspace.toggle_mark() }
  if ui.is_pressed(:escape) { workspace.mark = none }
  if workspace.mark is not none and ui.is_pressed(:tab) { workspace.shape = workspace.shape.next() }
}

// Returns anything that the status line should say about the key.
fn handle_changes(edit workspace: Workspace) -> Text? {
  var reply: Text? = none
  if is_typed('w') { reply = workspace.lay(:wall) }
  if is_typed('s') { reply = workspace.lay(:shelf) }
  if is_typed('a') { reply = workspace.lay(:shallows) }
  if is_typed('d') { reply = workspace.lay(:dipper) }
  if is_typed('b') { reply = workspace.lay(:bar) }
  if is_typed('x') { reply = workspace.lay(:nothing) }
  if is_typed('c') { reply = workspace.toggle_cork() }
  if is_typed('y') { reply = workspace.toggle_lily() }
  if is_typed('u') { reply = workspace.undo() }
  if is_typed('+') or is_typed('=') { reply = workspace.change_rhythm(1) }
  if is_typed('-') { reply = workspace.change_rhythm(-1) }
  reply
}

fn handle_controls(edit workspace: Workspace) {
  if is_typed('m') { workspace.bench.switch_motor() }
  if is_typed('r') { workspace.still_the_water() }
  if is_typed('e') { workspace.shows_exposure = not workspace.shows_exposure }
  if is_typed('p') { workspace.is_paused = not workspace.is_paused }
}

fn is_typed(char: Char) -> Bool { ui.is_pressed(:char(char)) }
