// The screen: a heading, the pond with a panel beside it, a status line and a reminder of the keys.
import colors { ColorSupport }
import extra/term_ui as ui
import extra/tui { Run, Style }
import ./app { App }
import ./dialogs
import ./keys
import ./layout { Tile }
import ./panel
import ./picture { Zoom }
import ./workspace { Workspace, frames_per_second }

const min_panel_columns = 20

// The heading, the status line and two rows of keys.
const text_rows = 4

const warning = Style { color: :yellow, bold: true }

// This runs again after every key or timer, so change the state only inside a handler, such as
// `if ui.is_pressed(…)` or `if ui.every(…)`.
//
// `size` is the terminal's at this moment. `ui.with_size` would still give the old one for a key
// that comes just after a resize.
pub fn show(edit app: App, file: Path, palette: ColorSupport, size: (Int, Int)) {
  (columns, rows) = size
  zoom = Zoom.fitting(columns - min_panel_columns, rows - text_rows)
    else return ask_to_enlarge(edit app, file)

  heading(app)
  ui.row(height: :fixed(zoom.rows()), () => {
    ui.canvas(
      width: :fixed(zoom.width),
      (edit frame) => picture.draw(edit frame, app.workspace, zoom, palette),
    )
    panel.show(app.workspace)
  })

  status_line(app)
  for reminders in keys.reminders { key_row(reminders) }
  if not app.workspace.is_paused and ui.every("frame", 1s / frames_per_second) {
    app.advance_frame()
  }

  keys.handle(edit app)
  dialogs.show(edit app, file, is_in_sight: true)
}

// Any dialog stays beneath the message, or it would forget its focus, its caret and how far it's
// scrolled. An empty one takes the focus meanwhile, so that no caret shows through.
fn ask_to_enlarge(edit app: App, file: Path) {
  keys.handle_only_quit()
  dialogs.show(edit app, file, is_in_sight: false)
  ui.dialog("cover", "", () => {})
  ui.overlay(:top_left, width: :fill, height: :fill, () => {
    ui.text("The pond needs a terminal of at least 80 by 24. Enlarge it, or press q.")
  })
}

fn heading(app: App) {
  motor = app.workspace.tank().motor
  ui.row(gap: 2, padding: (1, 0), () => {
    ui.label("Ripple Pond: {app.title}", style: Style { bold: true }, width: :fill)
    if app.workspace.shows_exposure { ui.label("Long exposure: dark is calm") }
    if app.workspace.is_paused { ui.label("Paused", style: warning) }
    if not motor.is_running { ui.label("Motor off", style: warning) }
    ui.label("{motor.rhythm / 10}.{motor.rhythm % 10} Hz")
  })
}

fn status_line(app: App) {
  if app.notice is some(notice) { return ui.label(" {notice.text}", style: warning) }
  Workspace { cursor, mark, shape, .. } = app.workspace
  if mark is not none {
    tiles = app.workspace.selection().size.with_noun("tile", "tiles")
    return ui.label(
      " Marked {shape.name}, {tiles}. A piece's key lays it, and Tab changes its shape."
    )
  }

  ui.label(" {cursor.x},{cursor.y}: {describe(app.workspace.tank().layout.at(cursor))}")
}

fn describe(tile: Tile) -> Text {
  if tile.floor is :wall { return tile.floor.title }
  floor = "{tile.floor.title}, {tile.floor.depth_mm} mm"
  match tile.dipper {
    none => floor
    some(:bar) => "bar in {floor}"
    some(:point(0)) => "dipper in {floor}"
    some(:point(lag)) => "dipper, {lag}/4 of a cycle late, in {floor}"
  }
}

fn key_row(reminders: [(Text, Text)]) {
  var runs = List<Run>()
  for (key, meaning) in reminders {
    runs.push(Run { text: " {key} ", style: Style { color: :cyan, bold: true } })
    runs.push(Run { text: "{meaning} " })
  }

  ui.styled_text(runs, wraps: false)
}
