// The boxes that open over the pond. While one is open, it takes every key.
import extra/term_ui as ui
import extra/tui { Style }
import ./app { App }
import ./feedback { Feedback }
import ./keys
import ./library
import ./menu { Menu }
import ./scene { Scene }
import ./submit

// A dialog is out of sight while the terminal is too small.
pub fn show(edit app: App, file: Path, is_in_sight: Bool) {
  match app.dialog {
    none => {}
    some(:menu) => menu(edit app, file)
    some(:save) => save_form(edit app, file, is_in_sight)
    some(:hand_in) => hand_in_form(edit app, file, is_in_sight)
    some(:class_list) => class_list(edit app)
    some(:help) => help(edit app)
  }
}

fn help(edit app: App) {
  ui.dialog("help", "Help (Esc to close)", width: :fixed(74), gap: 1, () => {
    ui.column(() => {
      for (key, meaning) in keys.explanations {
        ui.row(() => {
          ui.label(key, style: Style { color: :cyan, bold: true }, width: :fixed(13))
          ui.label(meaning)
        })
      }
    })

    ui.text(
      "To pass, keep the lily below its limit for enough cycles in a row, with the motor on and a clear way to every dipper. A gap must be 3 tiles wide between your walls, or 2 by the teacher's or the edge."
    )
    if not app.hint().is_empty() { ui.text(app.hint(), style: Style { color: :yellow }) }
    if ui.is_pressed(:escape) or ui.is_pressed(:char('?')) or ui.is_pressed(:char('q')) {
      app.dialog = none
    }
  })
}

fn menu(edit app: App, file: Path) {
  ui.dialog("menu", "Open a pond in place of this one", width: :fixed(56), gap: 1, () => {
    app.menu.chosen = ui.list(
      "ponds",
      app.menu.scenes.size,
      app.menu.chosen,
      height: :fixed(12),
      index => menu_row(app.menu, app.menu.scenes[index]),
    )

    ui.column(height: :fixed(2), () => ui.text(app.menu.chosen_scene().hint, style: Style {
      dim: true,
    }))

    if ui.is_pressed(:enter, help: "open") { app.open_chosen() }
    if ui.is_pressed(:char('e'), help: "edit") { app.edit_chosen() }
    is_challenge = app.menu.chosen_scene().challenge is not none
    if is_challenge and ui.is_pressed(:char('c'), help: "class list") {
      read_class_list(edit app, file)
    }

    if ui.is_pressed(:escape, help: "back") { app.dialog = none }
    ui.key_help()
  })
}

fn menu_row(ponds: Menu, scene: Scene) {
  ui.row(() => {
    ui.label(scene.name, width: :fill)
    if scene.challenge is none { return }
    if ponds.markbook.tally(scene.name) is some(tally) { ui.label(" {tally}  ") }
    badge = if ponds.passed.has(scene.name) { "passed ✓" } else { "challenge" }
    ui.label(badge, align: :right, width: :fixed(9))
  })
}

fn read_class_list(edit app: App, file: Path) {
  saved = library.load(file) catch e {
    app.notify("No class list: {e}.")
    return
  }

  app.open_class_list(saved)
}

fn class_list(edit app: App) {
  challenge = app.class_list.challenge
  rows = app.menu.markbook.rows_for(challenge)
  columns = [
    ui.TableColumn { title: "Name" },
    ui.TableColumn { title: "Result", width: :fixed(12) },
    ui.TableColumn { title: "Pieces", width: :fixed(6), align: :right },
  ]

  ui.dialog("class list", "Class list for {challenge}", width: :fixed(70), gap: 1, () => {
    if app.class_list.problem is some(problem) {
      ui.label(problem, style: Style { color: :yellow })
    } else {
      ui.label(app.menu.markbook.tally(challenge) else "Nobody has handed in yet.")
    }

    app.class_list.chosen = ui.table_list(
      "entries",
      columns,
      rows.size,
      app.class_list.chosen,
      height: :fixed(13),
      (index, column) => {
        row = rows[index]
        match column {
          0 => ui.label(row.entry.student)
          1 => ui.label(row.outcome.title)
          else => ui.label("{row.pieces}", align: :right)
        }
      },
    )

    if ui.has_changed("chosen", "{app.class_list.chosen}") { app.class_list.problem = none }
    if rows.get(app.class_list.chosen) is some(row) and ui.is_pressed(:enter, help: "open") {
      app.open_entry(row.entry.value)
    }

    if ui.is_pressed(:escape, help: "back") { app.dialog = :menu }
    ui.key_help()
  })
}

fn save_form(edit app: App, file: Path, is_in_sight: Bool) {
  title = if app.workspace.lily is none { "Save this pond" } else { "Save this challenge" }
  ui.dialog("save", title, width: :fixed(70), gap: 1, () => {
    var is_entered = false
    ui.column(() => {
      field("Name", edit app.form.name, edit is_entered)
      field("Hint", edit app.form.hint, edit is_entered)
      if app.workspace.lily is none { return }
      field("Motion limit, mm", edit app.form.limit, edit is_entered)
      field("Calm cycles", edit app.form.cycles, edit is_entered)
      field("Wall tiles given", edit app.form.walls, edit is_entered)
      field("Shelf tiles given", edit app.form.shelves, edit is_entered)
      field("Dippers given", edit app.form.dippers, edit is_entered)
    })

    if ui.has_changed("name", app.form.name) { app.form.feedback.withdraw_warning() }
    if is_entered { submit.save(edit app, file) }
    show_feedback(edit app.form.feedback, is_in_sight)
    if ui.is_pressed(:escape) { app.dialog = none }
    ui.label("enter save  tab next  ctrl-u clear  escape back", style: Style { dim: true })
  })
}

fn field(title: Str, edit value: Text, edit is_entered: Bool) {
  ui.row(() => {
    ui.label(title, style: Style { bold: true }, width: :fixed(19))
    if ui.text_input(title, edit value) { is_entered = true }
  })
}

fn show_feedback<T: Copy>(edit feedback: Feedback<T>, is_in_sight: Bool) {
  if feedback.words() is some(words) { ui.text(words, style: Style { color: :yellow }) }
  if is_in_sight { feedback.count_down() }
}

fn hand_in_form(edit app: App, file: Path, is_in_sight: Bool) {
  ui.dialog("hand in", "Hand in your work", width: :fixed(70), gap: 1, () => {
    var is_entered = false
    field("Your name", edit app.slip.name, edit is_entered)
    if ui.has_changed("student", app.slip.name) { app.slip.feedback.clear() }
    if is_entered { submit.hand_in(edit app, file) }
    show_feedback(edit app.slip.feedback, is_in_sight)
    if ui.is_pressed(:escape) { app.dialog = none }
    ui.label("enter hand in  ctrl-u clear  escape back", style: Style { dim: true })
  })
}
