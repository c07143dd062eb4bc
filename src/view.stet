// The screen: a heading, the pond with a panel beside it, a status line and a reminder of the keys.
import extra/term_ui as ui
import extra/tui { Run, Style }
import ./app { App }
import ./keys
import ./picture { Zoom }

const min_panel_columns = 20

// The heading, the status line and two rows of keys.
const text_rows = 4

// This runs again after every key or timer, so change the state only inside a handler, such as
// `if ui.is_pressed(…)` or `if ui.every(…)`.
pub fn show(edit app: App) {
  ui.with_size((columns, rows) => {
    zoom = Zoom.fitting(columns - min_panel_columns, rows - text_rows)
      else return ui.text("The pond needs a terminal of at least 80 by 24. Enlarge it, or press q.")

    ui.label(" Ripple Pond", style: Style { bold: true })
    ui.row(height: :fixed(zoom.rows()), () => {
      ui.canvas(width: :fixed(zoom.width), (edit frame) => picture.draw(edit frame, app, zoom))
    })

    status_line(app)
    key_row([("arrows", "move"), ("w", "wall"), ("s", "shelf"), ("a", "shallows"), ("x", "erase")])
    key_row([("q", "quit")])
  })

  keys.handle(edit app)
}

fn status_line(app: App) {
  floor = app.layout.at(app.cursor).floor
  depth = if floor is :wall { "" } else { ", {floor.depth_mm} mm" }
  ui.label(" {app.cursor.x},{app.cursor.y}: {floor.title}{depth}")
}

fn key_row(entries: [(Str, Str)]) {
  var runs = List<Run>()
  for (key, meaning) in entries {
    runs.push(Run { text: " {key} ", style: Style { color: :cyan, bold: true } })
    runs.push(Run { text: "{meaning} " })
  }

  ui.styled_text(runs, wraps: false)
}
