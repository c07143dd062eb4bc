// The panel beside the pond.
import extra/term_ui as ui
import extra/tui { Color, Style }
import ./attempt { Attempt }
import ./cork { Cork }
import ./graph
import ./motor { steps_per_second }
import ./trial { per_hundredth }
import ./water { per_millimeter }
import ./workspace { Workspace }

const muted = Style { dim: true }
const strong = Style { bold: true }

pub fn show(workspace: Workspace) {
  ui.column(width: :fill, gap: 1, padding: (1, 0), () => {
    if workspace.lily is some(lily) {
      ui.with_size(height: :fit, (columns, _) => {
        motion_graph("Lily", lily, scale_for(lily.motion()), columns, 3, :green)
        if workspace.bench is :challenge(attempt) { progress(attempt, lily) }
      })
    }

    ui.with_size((columns, rows) => cork_graphs(workspace, columns, rows))
  })
}

fn progress(attempt: Attempt, lily: Cork) {
  (goal, kit, left) =
    (attempt.terms.challenge.goal, attempt.terms.challenge.kit, attempt.pieces_left())
  cycles = if attempt.standing is :on_trial(trial) { trial.calm_cycles() } else { 0 }
  readout("Limit", "±{hundredths_as_mm(goal.limit)}")
  readout("Calm cycles", "{cycles}/{goal.cycles}")
  (words, color) = verdict(attempt, lily)
  ui.label(words, style: Style { color, bold: true, reverse: true }, align: :center)
  if kit.walls > 0 { readout("Wall left", "{left.walls}") }
  if kit.shelves > 0 { readout("Shelf left", "{left.shelves}") }
  if kit.dippers > 0 { readout("Dippers left", "{left.dippers}") }
}

fn verdict(attempt: Attempt, lily: Cork) -> (Text, Color) {
  if attempt.is_passed() { return ("Passed!", :green) }
  trial = match attempt.standing {
    :fenced_in => return ("Fenced in", :red)
    :gap_too_narrow => return ("Gap too narrow", :red)
    :on_trial(running) => running
  }

  if not attempt.tank.motor.is_running { return ("Start the motor", :red) }
  if trial.wait_left() > 0 {
    return ("Counting in {trial.wait_left().ceil_div(steps_per_second)} s", :cyan)
  }

  is_rough = trial.calm_cycles() == 0 and lily.motion() / per_hundredth >= trial.goal.limit
  if is_rough { ("Too rough", :red) } else { ("Calm so far", :yellow) }
}

// Each cork takes a row for its title and two to four for its graph. If they don't all fit, those
// nearest the cursor are shown.
fn cork_graphs(workspace: Workspace, columns: Size, rows: Size) {
  if workspace.corks.is_empty() {
    return ui.text("Press c to float a cork, and see how it bobs.", style: muted)
  }

  graph_rows = (rows / workspace.corks.size - 1).clamp(2, 4)
  shown = workspace.nearest_corks(rows / (graph_rows + 1))

  // The graphs share a scale, so that they can be compared by eye.
  scale = scale_for(shown.map(index => workspace.corks[index].motion()).max() else return)
  for index in shown {
    motion_graph("Cork {index + 1}", workspace.corks[index], scale, columns, graph_rows, :yellow)
  }
}

// The scale grows in notches so that it doesn't jitter, and stops shrinking so that calm looks
// calm.
fn scale_for(motion: Int) -> Int {
  notch = per_millimeter / 4
  max(motion.round_up(notch), 2 * notch)
}

fn motion_graph(title: Str, cork: Cork, scale: Int, columns: Size, rows: Size, color: Color) {
  // This rounds down, so a motion that's shown as below a limit really is.
  readout(title, "±{hundredths_as_mm(cork.motion() / per_hundredth)}", strong)
  for row in graph.rows_of(cork.levels, scale, columns, rows) {
    ui.label(row, style: Style { color })
  }
}

fn readout(title: Str, value: Str, style: Style = Style {}) {
  ui.row(() => {
    ui.label(title, style: style, width: :fill)
    ui.label(value)
  })
}

fn hundredths_as_mm(hundredths: Int) -> Text {
  "{hundredths / 100}.{(hundredths % 100).zero_pad(2)} mm"
}

expect hundredths_as_mm(105) == "1.05 mm"
