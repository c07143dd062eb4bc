// What Enter does in each of the two forms, and the words of their warnings.
import ./app { App }
import ./entry { Student, longest_name, read_name }
import ./gallery
import ./library { Clash, Taken }

// If it can't be saved, the form stays open and says why.
pub fn save(edit app: App, file: Path) {
  // Only a warning that has had its second lets its pond be replaced, and the next needs its own.
  claim before library.save(_, _, warned_of, _) {
    warned_of is none
      or (warned_of == (old app.form.feedback).warned_of()
        and (old app.form.feedback).has_had_its_second())
  }

  claim not app.form.feedback.has_had_its_second()

  if not app.form.feedback.accept_enter() { return }
  save_or_warn(edit app, file) catch e { app.form.feedback.report_failure("Not saved: {e}.") }
}

fn save_or_warn(edit app: App, file: Path) {
  (name, earlier) = (app.form.trimmed_name(), app.form.feedback.warned_of())
  saved = library.save(file, app.to_scene(), earlier, menu: app.menu.scenes) catch Clash(clash) {
    return app.form.feedback.warn(pond_warning(clash, was_warned: earlier is not none), clash)
  }

  app.finish_saving(name, saved)
}

fn pond_warning(clash: Clash, was_warned: Bool) -> Text {
  (name, is_saved) = (clash.name, clash.pond is not none)
  if was_warned { return "Another copy has just saved {name}." }
  is_built_in = gallery.scenes().any(scene => scene.name == name)
  reason = match (is_built_in, is_saved) {
    (true, true) => "a built-in pond's name, and is already saved"
    (true, false) => "a built-in pond's name"
    (false, true) => "already saved"
    (false, false) => "already in the menu"
  }

  "{name} is {reason}."
}

// If it can't be handed in, the form stays open and says why.
pub fn hand_in(edit app: App, file: Path) {
  // Only a warning that has had its second lets its entry be replaced, and the next needs its own.
  claim before library.hand_in(_, _, warned_of) {
    warned_of is none
      or (warned_of == (old app.slip.feedback).warned_of()
        and (old app.slip.feedback).has_had_its_second())
  }

  claim not app.slip.feedback.has_had_its_second()

  if not app.slip.feedback.accept_enter() { return }
  student = read_name(app.slip.name) else return app.slip.feedback.report_failure(
    "A name has 1 to {longest_name} characters, and begins with a letter or a digit."
  )

  hand_in_or_warn(edit app, file, student) catch e {
    app.slip.feedback.report_failure("Not handed in: {e}.")
  }
}

fn hand_in_or_warn(edit app: App, file: Path, student: Student) {
  work = app.to_entry(student)
  saved = library.hand_in(file, work, app.slip.feedback.warned_of()) catch Taken(taken) {
    return app.slip.feedback.warn(entry_warning(taken), taken.entry)
  }

  app.finish_handing_in(work, saved)
}

fn entry_warning(taken: Taken) -> Text {
  student = taken.entry.student
  lost = match (taken.entry.has_passed, taken.outcome) {
    (false, _) => "{student}'s entry, which hadn't passed"
    (true, :other_terms) => "a pass by {student}, on other terms"
    (true, _) => "a pass by {student}"
  }

  "This would replace {lost}."
}
