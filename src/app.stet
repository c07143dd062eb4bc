// The state of the interface, and the actions that join its parts: opening a pond, saving it and
// handing it in. It knows nothing about the screen.
import ./attempt { Attempt }
import ./cork { Cork }
import ./entry { Entry, Student }
import ./form { Form, Slip }
import ./library { Library }
import ./menu { Menu }
import ./scene { Scene, has_terms, offers }
import ./workspace { Workspace }

// A message for the status line. The next key clears it, unless that's an Enter which it outlasts.
pub data Notice { text: Text, outlasts_enter: Bool = false }

// A double or held Enter would otherwise clear this before it was read.
const uncounted_notice = Notice {
  text: "Handed in, but it won't count: this challenge has changed or gone.",
  outlasts_enter: true,
}

pub type Dialog = menu | save | hand_in | class_list | help

// The challenge whose entries are listed, the position of the one that's selected, and why that
// didn't open.
pub data ClassList { challenge: Text = "", chosen: Size = 0, problem: Text? = none }

pub data App {
  // The open pond, its name, and whose attempt it is, if that's known.
  workspace: Workspace,
  title: Text,
  student: Student? = none,
  notice: Notice? = none,
  // Which dialog is open, and what each one holds.
  dialog: Dialog? = none,
  menu: Menu,
  form: Form,
  slip: Slip = Slip {},
  class_list: ClassList = ClassList {},
}

// Returns the app as it is when the menu's chosen scene has just been opened.
pub fn App.new(take menu: Menu) -> App {
  require menu.chosen < menu.scenes.size

  claim result.title == menu.scenes[menu.chosen].name
    and result.workspace.bench.is_start_of(menu.scenes[menu.chosen])
  claim identical(result.menu, menu) and result.workspace.history.earlier.is_empty()

  scene = menu.chosen_scene()
  App {
    form: Form.new(scene),
    title: scene.name,
    workspace: Workspace.new(scene),
    notice: Notice { text: scene.hint },
    menu,
  }
}

// Returns the app as it is when the program starts on this file.
pub fn App.start(saved: Library) -> App {
  claim result.menu.passed.is_empty()

  App.new(Menu { scenes: saved.menu(), markbook: saved.markbook() })
}

pub fn App.open_chosen(edit self) {
  claim @title == @menu.scenes[@menu.chosen].name
    and @workspace.bench.is_start_of(@menu.scenes[@menu.chosen])
  claim identical(@menu, old @menu) and @workspace.history.earlier.is_empty()

  self = App.new(@menu)
}

// Opens the chosen scene with none of a challenge's rules, so that the teacher can change it.
pub fn App.edit_chosen(edit self) {
  claim @workspace.bench is :free(_)
    and @menu.passed == old @menu.passed
    and @workspace.history.earlier.is_empty()

  @open_chosen()
  @workspace.bench = :free(@workspace.tank())
  @notify("Change what you like, and then press v to save it.")
}

// The form for saving has the only copy of the open pond's hint. So one that's typed there is the
// pond's hint at once, whether or not it has been saved.
pub fn App.hint(self) -> Str { @form.hint }

pub fn App.notify(edit self, text: Str) { @notice = Notice { text } }

pub fn App.advance_frame(edit self) {
  claim @workspace.bench.has_rules_of(old @workspace.bench) and @title == old @title
  claim @workspace.is_arranged_as(old @workspace)
    and identical(@workspace.history, old @workspace.history)

  // The open challenge gets a tick if it's passed on the terms that the menu has for it, and
  // nothing else gains or loses one.
  claim every name: Text {
    @menu.passed.has(name)
      == ((old @menu.passed).has(name)
        or (name == @title
          and @workspace.bench is :challenge(attempt)
          and attempt.is_passed()
          and offers(@menu.scenes, name, attempt.terms)))
  }

  @workspace.advance_frame()

  // The menu may have been given other terms since the attempt began.
  if @workspace.bench is :challenge(attempt)
      and attempt.is_passed()
      and has_terms(@menu.scenes, @title, attempt.terms) {
    @menu.passed.add(@title)
  }
}

pub fn App.begin_saving(edit self) {
  @form.feedback.clear()
  @dialog = :save
}

// Returns the pond as it would be saved, or fails with a mistake in the form.
pub fn App.to_scene(self) -> Scene {
  Scene {
    name: @form.trimmed_name(),
    hint: @form.hint,
    rhythm: @workspace.tank().motor.rhythm,
    layout: @workspace.tank().layout,
    corks: @workspace.corks.map(cork => cork.spot),
    challenge: if @workspace.lily is some(lily) { @form.challenge(lily.spot) } else { none },
  }
}

// `saved` is all that the file holds, now that it has the pond with this name.
pub fn App.finish_saving(edit self, name: Str, saved: Library) {
  // A save never takes the name of a pond in the menu without a warning about that name.
  proved require @form.feedback.warned_of()?.name == name
    or every scene in @menu.scenes { scene.name != name }

  claim not @menu.passed.has(name) and @menu.keeps_ticks_honest(old @menu)

  _ = @menu.passed.swap_remove(name)
  @menu.bring_in(saved)
  @menu.chosen = @menu.position_of(name) else panic("it was just saved")
  (@title, @dialog) = (name, none)
  @notify("Saved. Press o to open it.")
}

pub fn App.begin_handing_in(edit self) {
  @slip.name = @student else ""
  @slip.feedback.clear()
  @dialog = :hand_in
}

// Returns the attempt as it would be handed in at this moment.
pub fn App.to_entry(self, student: Student) -> Entry {
  claim result.challenge == @title and result.student == student
  claim @workspace.bench is :challenge(attempt) and result.is_record_of(attempt)

  :challenge(attempt) = @workspace.bench else panic("only an attempt has the form for handing in")
  Entry.new(@title, student, attempt, @workspace.corks.map(cork => cork.spot))
}

// `saved` is all that the file holds, now that it has this entry.
pub fn App.finish_handing_in(edit self, entry: Entry, saved: Library) {
  claim identical(@workspace.bench, old @workspace.bench)
    and @title == old @title
    and @menu.keeps_ticks_honest(old @menu)
  claim entry.is_current(saved.menu()) or @notice == uncounted_notice

  @menu.bring_in(saved)
  @slip.feedback.clear()
  (@student, @dialog) = (entry.student, none)

  // This copy's own menu won't do, since it keeps a challenge that has left the file.
  @notice = if entry.outcome(saved.menu()) is :other_terms {
    uncounted_notice
  } else {
    Notice { text: "Handed in as {entry.student}." }
  }
}

// Lists the chosen challenge's entries. The menu is reset, so that an entry opens on the terms
// that its result was worked out from.
pub fn App.open_class_list(edit self, saved: Library) {
  claim identical(@workspace.bench, old @workspace.bench)
    and @title == old @title
    and @menu.keeps_ticks_honest(old @menu)
  claim @menu.markbook.is_true_to(@menu.scenes, saved.entries)

  (@class_list, @dialog) = (ClassList { challenge: @menu.chosen_scene().name }, :class_list)
  @menu.reset_to(saved)
}

// Starts an attempt at the challenge as it now stands, with the entry's pieces and corks. If it
// can't, the class list says why.
pub fn App.open_entry(edit self, entry: Entry) {
  claim @menu.scenes == old @menu.scenes and @menu.passed == old @menu.passed
  claim (identical(@workspace.bench, old @workspace.bench)
      and @title == old @title
      and @class_list.problem is not none)
    or (@title == entry.challenge
      and @workspace.history.earlier.is_empty()
      and @workspace.bench is :challenge(attempt)
      and offers(@menu.scenes, @title, attempt.terms)
      and attempt.is_start_with(attempt.terms, entry.pieces))

  some(index) =
    @menu.position_of(entry.challenge) else return @refuse_entry("its challenge has gone")
  terms = @menu.scenes[index].terms() else return @refuse_entry("its challenge has gone")
  attempt = Attempt.resume(terms, entry.pieces) catch misfit {
    return @refuse_entry(misfit.message())
  }

  @menu.chosen = index
  @open_chosen()
  afloat = entry.corks.filter(spot => attempt.tank.layout.at(spot).floor is not :wall)
  (@workspace.bench, @workspace.corks, @student) =
    (:challenge(attempt), afloat.map(spot => Cork.new(spot)), entry.student)
}

fn App.refuse_entry(edit self, reason: Str) { @class_list.problem = "Not opened: {reason}." }
