// The panel beside the pond.
import extra/term_ui as ui
import extra/tui { Style }
import ./app { App }
import ./cork { Cork }
import ./graph
import ./water { per_millimeter }

const muted = Style { dim: true }

pub fn show(app: App) {
  ui.column(width: :fill, padding: (1, 0), () => {
    ui.with_size((columns, rows) => cork_graphs(app, columns, rows))
  })
}

// Each cork takes a row for its title and two to four for its graph. If they don't all fit, those
// nearest the cursor are shown.
fn cork_graphs(app: App, columns: Size, rows: Size) {
  if app.corks.is_empty() {
    return ui.text("Press c to float a cork, and see how it bobs.", style: muted)
  }

  graph_rows = (rows / app.corks.size - 1).clamp(2, 4)
  shown = app.nearest_corks(rows / (graph_rows + 1))

  // The graphs share a scale, so that they can be compared by eye.
  notch = per_millimeter / 4
  roughest = shown.map(index => app.corks[index].motion()).max() else return
  scale = max(roughest.round_up(notch), 2 * notch)
  for index in shown {
    cork_graph(index + 1, app.corks[index], scale, columns, graph_rows)
  }
}

fn cork_graph(number: Int, cork: Cork, scale: Int, columns: Size, rows: Size) {
  ui.row(() => {
    ui.label("Cork {number}", style: Style { bold: true }, width: :fill)
    ui.label("±{millimeters(cork.motion())}")
  })

  for row in graph.rows_of(cork.levels, scale, columns, rows) {
    ui.label(row, style: Style { color: :yellow })
  }
}

// This rounds down, so a motion that's shown as below a limit really is.
fn millimeters(level: Int) -> Text {
  hundredths = level / (per_millimeter / 100)
  "{hundredths / 100}.{(hundredths % 100).zero_pad(2)} mm"
}

expect millimeters(1_059_999) == "1.05 mm"
