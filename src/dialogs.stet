// The boxes that open over the pond. While one is open, it takes every key.
import io
import extra/term_ui as ui
import extra/tui { Style }
import ./app { App }
import ./entry { longest_name, read_name }
import ./form
import ./gallery
import ./keys
import ./library

pub fn show(edit app: App, file: Path) {
  match app.dialog {
    none => {}
    some(:menu) => menu(edit app, file)
    some(:save) => save_form(edit app, file)
    some(:hand_in) => hand_in_form(edit app, file)
    some(:class_list) => class_list(edit app)
    some(:help) => help(edit app)
  }
}

fn help(edit app: App) {
  ui.dialog("help", "Help (Esc to close)", width: :fixed(74), gap: 1, () => {
    ui.column(() => {
      for (key, meaning) in keys.explanations {
        ui.row(() => {
          ui.label(key, style: Style { color: :cyan, bold: true }, width: :fixed(13))
          ui.label(meaning)
        })
      }
    })

    ui.text(
      "To pass, keep the lily below its limit for enough cycles in a row, with the motor on and a clear way to every dipper. A gap must be 3 tiles wide between your walls, or 2 by the teacher's or the edge."
    )
    if not app.form.hint.is_empty() { ui.text(app.form.hint, style: Style { color: :yellow }) }
    if ui.is_pressed(:escape) or ui.is_pressed(:char('?')) or ui.is_pressed(:char('q')) {
      app.dialog = none
    }
  })
}

fn menu(edit app: App, file: Path) {
  ui.dialog("menu", "Open a pond in place of this one", width: :fixed(56), gap: 1, () => {
    app.chosen = ui.list("ponds", app.scenes.size, app.chosen, height: :fixed(12), index => {
      scene = app.scenes[index]
      ui.row(() => {
        ui.label(scene.name, width: :fill)
        if scene.challenge is not none {
          if app.markbook.tally(scene.name) is some(tally) { ui.label(" {tally}  ") }
          ui.label(
            if app.passed.has(scene.name) { "passed ✓" } else { "challenge" },
            align: :right,
            width: :fixed(9),
          )
        }
      })
    })

    ui.column(height: :fixed(2), () => ui.text(app.scenes[app.chosen].hint, style: Style {
      dim: true,
    }))

    if ui.is_pressed(:enter, help: "open") { app.open_chosen() }
    if ui.is_pressed(:char('e'), help: "edit") { app.edit_chosen() }
    is_challenge = app.scenes[app.chosen].challenge is not none
    if is_challenge and ui.is_pressed(:char('c'), help: "class list") {
      read_class_list(edit app, file)
    }

    if ui.is_pressed(:escape, help: "back") { app.dialog = none }
    ui.key_help()
  })
}

fn read_class_list(edit app: App, file: Path) {
  saved = library.load(file) catch e {
    app.notice = match e {
      library.Problem(problem) => "No class list: {problem.message()}."
      io.Error(reason) => "No class list: {reason}."
    }

    return
  }

  app.open_class_list(saved)
}

fn class_list(edit app: App) {
  challenge = app.class_list.challenge
  rows = app.markbook.rows_for(challenge)
  columns = [
    ui.TableColumn { title: "Name" },
    ui.TableColumn { title: "Result", width: :fixed(12) },
    ui.TableColumn { title: "Pieces", width: :fixed(6), align: :right },
  ]

  ui.dialog("class list", "Class list for {challenge}", width: :fixed(70), gap: 1, () => {
    if app.class_list.problem is some(problem) {
      ui.label(problem, style: Style { color: :yellow })
    } else {
      ui.label(app.markbook.tally(challenge) else "Nobody has handed in yet.")
    }

    app.class_list.chosen = ui.table_list(
      "entries",
      columns,
      rows.size,
      app.class_list.chosen,
      height: :fixed(13),
      (index, column) => {
        row = rows[index]
        match column {
          0 => ui.label(row.entry.student)
          1 => ui.label(row.outcome.title)
          else => ui.label("{row.pieces}", align: :right)
        }
      },
    )

    if ui.has_changed("chosen", "{app.class_list.chosen}") { app.class_list.problem = none }
    if rows.get(app.class_list.chosen) is some(row) and ui.is_pressed(:enter, help: "open") {
      app.open_entry(row.entry.value)
    }

    if ui.is_pressed(:escape, help: "back") { app.dialog = :menu }
    ui.key_help()
  })
}

fn save_form(edit app: App, file: Path) {
  title = if app.lily is none { "Save this pond" } else { "Save this challenge" }
  ui.dialog("save", title, width: :fixed(70), gap: 1, () => {
    var is_entered = false
    ui.column(() => {
      field("Name", edit app.form.name, edit is_entered)
      field("Hint", edit app.form.hint, edit is_entered)
      if app.lily is none { return }
      field("Motion limit, mm", edit app.form.limit, edit is_entered)
      field("Calm cycles", edit app.form.cycles, edit is_entered)
      field("Wall tiles given", edit app.form.walls, edit is_entered)
      field("Shelf tiles given", edit app.form.shelves, edit is_entered)
      field("Dippers given", edit app.form.dippers, edit is_entered)
    })

    if ui.has_changed("name", app.form.name) { app.form.withdraw_warning() }
    if is_entered { save(edit app, file) }
    if app.form.problem is some(problem) { show_problem(app, problem) }
    if ui.is_pressed(:escape) { app.dialog = none }
    ui.label("enter save  tab next  ctrl-u clear  escape back", style: Style { dim: true })
  })
}

fn field(title: Str, edit value: Text, edit is_entered: Bool) {
  ui.row(() => {
    ui.label(title, style: Style { bold: true }, width: :fixed(19))
    if ui.text_input(title, edit value) { is_entered = true }
  })
}

fn show_problem(app: App, problem: Str) {
  can_confirm = app.has_warning() and app.countdown.is_over()
  prompt = if can_confirm { "\nPress Enter again to replace it." } else { "" }
  ui.text("{problem}{prompt}", style: Style { color: :yellow })
}

// If it can't be saved, the form stays open and says why.
fn save(edit app: App, file: Path) {
  require app.dialog == :save

  // Only a warning that has had its second lets its pond be replaced, and the next needs its own.
  claim before library.save(_, _, warned_of, _) {
    warned_of is none or (warned_of == old app.form.warned_of and (old app.countdown).is_over())
  }

  claim not app.countdown.is_over()

  if not app.accept_enter() { return }
  name = app.form.trimmed_name()
  saved = library.save(file, app.to_scene(), app.form.warned_of, menu: app.scenes) catch e {
    was_warned = app.form.warned_of.take() is not none
    app.form.problem = match e {
      library.Clash(clash) => {
        app.form.warned_of = clash
        if was_warned {
          "Another copy has just saved {name}."
        } else {
          warning(name, is_saved: clash.pond is not none)
        }
      }
      library.Problem(problem) => "Not saved: {problem.message()}."
      form.Mistake(mistake) => "Not saved: {mistake.message}."
      io.Error(reason) => "Not saved: {reason}."
    }

    return
  }

  app.finish_saving(name, saved)
}

fn warning(name: Str, is_saved: Bool) -> Text {
  is_built_in = gallery.scenes().any(scene => scene.name == name)
  reason = match (is_built_in, is_saved) {
    (true, true) => "a built-in pond's name, and is already saved"
    (true, false) => "a built-in pond's name"
    (false, true) => "already saved"
    (false, false) => "already in the menu"
  }

  "{name} is {reason}."
}

fn hand_in_form(edit app: App, file: Path) {
  ui.dialog("hand in", "Hand in your work", width: :fixed(70), gap: 1, () => {
    var is_entered = false
    field("Your name", edit app.slip.name, edit is_entered)
    if ui.has_changed("student", app.slip.name) {
      (app.slip.problem, app.slip.warned_of) = (none, none)
    }

    if is_entered { hand_in(edit app, file) }
    if app.slip.problem is some(problem) { show_problem(app, problem) }
    if ui.is_pressed(:escape) { app.dialog = none }
    ui.label("enter hand in  ctrl-u clear  escape back", style: Style { dim: true })
  })
}

// If it can't be handed in, the form stays open and says why.
fn hand_in(edit app: App, file: Path) {
  require app.dialog == :hand_in

  // Only a warning that has had its second lets its entry be replaced, and the next needs its own.
  claim before library.hand_in(_, _, warned_of) {
    warned_of is none or (warned_of == old app.slip.warned_of and (old app.countdown).is_over())
  }

  claim not app.countdown.is_over()

  if not app.accept_enter() { return }
  student = read_name(app.slip.name) else {
    app.slip.problem =
      "A name has 1 to {longest_name} characters, and begins with a letter or a digit."
    return
  }

  work = app.to_entry(student)
  saved = library.hand_in(file, work, app.slip.warned_of.take()) catch e {
    app.slip.problem = match e {
      library.Taken(taken) => {
        app.slip.warned_of = taken.entry
        entry_warning(taken)
      }
      library.Problem(problem) => "Not handed in: {problem.message()}."
      io.Error(reason) => "Not handed in: {reason}."
    }

    return
  }

  app.finish_handing_in(work, saved)
}

fn entry_warning(taken: library.Taken) -> Text {
  student = taken.entry.student
  lost = match (taken.entry.has_passed, taken.outcome) {
    (false, _) => "{student}'s entry, which hadn't passed"
    (true, :other_terms) => "a pass by {student}, on other terms"
    (true, _) => "a pass by {student}"
  }

  "This would replace {lost}."
}
