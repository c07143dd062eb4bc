// The state of the interface, and what the user can do to it. It knows nothing about the screen.
import ./attempt { Attempt }
import ./bench { Bench }
import ./cork { Cork }
import ./entry { Entry, Student }
import ./exposure { Exposure }
import ./form { Form, Slip }
import ./history { Arrangement, History }
import ./layout { Piece, Spot }
import ./library { Library }
import ./menu { Menu }
import ./motor { Rhythm }
import ./scene { Scene, has_terms, offers }
import ./stroke { Shape, Stroke }
import ./tank { Tank }

pub const frames_per_second = 20
const steps_per_frame = motor.steps_per_second / frames_per_second

pub const uncounted_notice = "Handed in, but it won't count: this challenge has changed or gone."

pub type Dialog = menu | save | hand_in | class_list | help

// The challenge whose entries are listed, the position of the one that's selected, and why that
// didn't open.
pub data ClassList { challenge: Text = "", chosen: Size = 0, problem: Text? = none }

pub data App {
  menu: Menu,
  dialog: Dialog? = none,
  form: Form,
  slip: Slip = Slip {},
  class_list: ClassList = ClassList {},
  title: Text,
  // Whose attempt this is, if that's known.
  student: Student? = none,
  bench: Bench,
  lily: Cork? = none,
  corks: List<Cork> = [],
  history: History = History.new(),
  // This is kept up while it's hidden, so that it's ready to be shown.
  exposure: Exposure = Exposure.blank(),
  shows_exposure: Bool = false,
  cursor: Spot = Spot { x: 30, y: 20 },
  // While there's a mark, a piece is laid in `shape`, from the mark to the cursor.
  mark: Spot? = none,
  shape: Shape = :line,
  is_paused: Bool = false,
  // A message for the status line, which lasts until the next key.
  notice: Text? = none,
}

// Returns the app as it is when the menu's chosen scene has just been opened.
pub fn App.new(take menu: Menu) -> App {
  require menu.chosen < menu.scenes.size

  claim result.title == menu.scenes[menu.chosen].name
    and result.bench.is_start_of(menu.scenes[menu.chosen])
  claim identical(result.menu, menu) and result.history.earlier.is_empty()

  scene = menu.chosen_scene()
  App {
    form: Form.new(scene),
    title: scene.name,
    bench: Bench.new(scene),
    lily: scene.challenge.map(challenge => Cork.new(challenge.lily)),
    corks: scene.corks.map(spot => Cork.new(spot)),
    notice: scene.hint,
    menu,
  }
}

// Returns the app as it is when the program starts on this file.
pub fn App.start(saved: Library) -> App {
  claim result.menu.passed.is_empty()

  App.new(Menu { scenes: saved.menu(), markbook: saved.markbook() })
}

pub fn App.open_chosen(edit self) {
  claim @title == @menu.scenes[@menu.chosen].name and @bench.is_start_of(@menu.scenes[@menu.chosen])
  claim identical(@menu, old @menu) and @history.earlier.is_empty()

  self = App.new(@menu)
}

// Opens the chosen scene with none of a challenge's rules, so that the teacher can change it.
pub fn App.edit_chosen(edit self) {
  claim @bench is :free(_) and @menu.passed == old @menu.passed and @history.earlier.is_empty()

  @open_chosen()
  @bench = :free(@bench.tank())
  @notice = "Change what you like, and then press v to save it."
}

pub fn App.tank(self) -> read Tank { @bench.tank() }

pub fn App.advance_frame(edit self) {
  claim @bench.has_rules_of(old @bench) and @title == old @title
  claim @is_arranged_as(old self) and identical(@history, old @history)

  // The open challenge gets a tick if it's passed on the terms that the menu has for it, and
  // nothing else gains or loses one.
  claim every name: Text {
    @menu.passed.has(name)
      == ((old @menu.passed).has(name)
        or (name == @title
          and @bench is :challenge(attempt)
          and attempt.is_passed()
          and offers(@menu.scenes, name, attempt.terms)))
  }

  for _ in 0..steps_per_frame {
    @bench.step()
    surface = @bench.tank().water
    for edit cork in @corks { cork.ride(surface) }
    if edit @lily is some(lily) { lily.ride(surface) }
  }

  @exposure.add_frame(@bench.tank().water)

  // The menu may have been given other terms since the attempt began.
  if @bench is :challenge(attempt)
      and attempt.is_passed()
      and has_terms(@menu.scenes, @title, attempt.terms) {
    @menu.passed.add(@title)
  }
}

pub fn App.move_cursor(edit self, right: Int, down: Int) { @cursor = @cursor.moved(right, down) }

pub fn App.toggle_mark(edit self) {
  @mark = if @mark is none { @cursor } else { none }
}

// Returns the spots where the next piece would go.
pub fn App.selection(self) -> List<Spot> {
  Stroke { shape: @shape, from: @mark else @cursor, to: @cursor }.spots()
}

pub fn App.arrangement(self) -> Arrangement {
  Arrangement { layout: @tank().layout, corks: @corks.map(cork => cork.spot), lily: @lily?.spot }
}

// Whether every tile, the place of each cork by its number, and the lily's place are the same.
spec fn App.is_arranged_as(self, other: App) -> Bool {
  @tank().layout == other.tank().layout
    and @corks.size == other.corks.size
    and (every i, cork in @corks { cork.spot == other.corks[i].spot })
    and @lily?.spot == other.lily?.spot
}

// Whether the history has gained the earlier pond if this one differs from it, and otherwise
// nothing.
spec fn App.remembers(self, before: App) -> Bool {
  @history.follows(before.history, before.arrangement(), @arrangement())
}

// Whether this has the latest pond of the other's history, and the rest of that history.
spec fn App.is_undone_from(self, before: App) -> Bool {
  @history.ponds() + [@arrangement()] == before.history.ponds()
}

// A change followed by an undo leaves the pond as it was, however many frames come between them.
// The conditions are what a change, `advance_frame` and `undo` claim, in that order.
pub proof fn a_change_is_undone(before: App, changed: App, later: App, undone: App) {
  require changed.remembers(before), not changed.is_arranged_as(before)
  require identical(later.history, changed.history)
  require later.history.earlier.is_empty() or undone.is_undone_from(later)

  claim undone.is_arranged_as(before)
}

pub fn App.lay(edit self, piece: Piece) {
  claim @bench.has_rules_of(old @bench) and @menu.passed == old @menu.passed
  claim @remembers(old self)

  // A cork is safe on any tile that a student can't change.
  claim if @bench is :challenge(attempt) {
    every cork in old @corks { attempt.terms.is_clear(cork.spot) or @corks.has(cork) }
  }

  before = @arrangement()
  spots = @bench.changeable(@selection())
  @bench.lay(piece, spots) catch refusal {
    @notice = refusal.message
    return
  }

  if piece is :wall | :nothing { @corks.retain(cork => not spots.has(cork.spot)) }
  if @bench is :free(_)
      and piece is not :shelf | :shallows
      and @lily is some(lily)
      and spots.has(lily.spot) {
    @lily = none
  }

  @mark = none
  @history.record(before, @arrangement())
}

pub fn App.toggle_cork(edit self) {
  claim @remembers(old self)

  before = @arrangement()
  if @corks.find_where(cork => cork.spot == @cursor) is some(index) {
    @corks.remove(index)
  } else if @tank().layout.at(@cursor).floor is :wall {
    @notice = "A cork can't float on a wall."
  } else {
    @corks.push(Cork.new(@cursor))
  }

  @history.record(before, @arrangement())
}

// There's one lily, so this moves it to the cursor, or takes it away if it's already there.
pub fn App.toggle_lily(edit self) {
  claim @remembers(old self)

  before = @arrangement()
  tile = @tank().layout.at(@cursor)
  if @bench is :challenge(_) {
    @notice = "The challenge sets where the lily is."
  } else if @lily?.spot == @cursor {
    @lily = none
  } else if tile.floor is :wall or tile.dipper is not none {
    @notice = "The lily needs open water."
  } else {
    @lily = Cork.new(@cursor)
    @notice = "A pond with a lily is saved as a challenge. Press v to set its terms."
  }

  @history.record(before, @arrangement())
}

// Takes back the latest change. A cork or a lily that it didn't move keeps its graph.
pub fn App.undo(edit self) {
  claim if (old @history).earlier.is_empty() {
    identical(self, App { ..old self, notice: @notice })
  } else {
    @is_undone_from(old self)
  }

  // The ripples carry on, and nothing else changes but the pond and the status line.
  claim @bench.has_rules_of(old @bench)
  claim @tank().water == (old self).tank().water and @tank().motor == (old self).tank().motor
  claim identical(self, App {
    ..old self,
    bench: @bench,
    corks: @corks,
    lily: @lily,
    history: @history,
    notice: @notice,
  })

  claim never uses files

  // Calm that was earned in one pond never counts toward another.
  claim if @bench is :challenge(attempt) and @tank().layout != (old self).tank().layout {
    attempt.is_starting()
  }

  earlier = @history.pop() else {
    @notice = "Nothing to undo."
    return
  }

  @bench.set_layout(earlier.layout) catch _ { panic("this attempt has had that pond before") }
  @corks =
    earlier.corks.map(spot => @corks.first_where(cork => cork.spot == spot) else Cork.new(spot))
  if @lily?.spot != earlier.lily { @lily = earlier.lily.map(spot => Cork.new(spot)) }
  @notice = "Undone."
}

// Returns the positions in `corks` of up to so many that are nearest the cursor, in order.
pub fn App.nearest_corks(self, count: Size) -> List<Int> {
  by_distance = List.filled_by(@corks.size, index => index).sorted_by(index => {
    spot = @corks[index].spot
    (spot.x - @cursor.x).pow(2) + (spot.y - @cursor.y).pow(2)
  })

  by_distance.first_items(count).sorted()
}

// The rhythm stays as it is at either end of its range.
pub fn App.change_rhythm(edit self, change: Int) {
  claim @bench.has_rules_of(old @bench) and @menu.passed == old @menu.passed

  if edit @bench is :free(tank) {
    if Rhythm.of(tank.motor.rhythm + change) is some(rhythm) { tank.motor.rhythm = rhythm }
  } else {
    @notice = "The challenge sets the rhythm."
  }
}

pub fn App.still_the_water(edit self) {
  claim @bench.is_stilled_from(old @bench) and identical(@exposure, Exposure.blank())
  claim @menu.passed == old @menu.passed

  @bench.still_the_water()
  @exposure = Exposure.blank()
}

pub fn App.begin_saving(edit self) {
  @form.feedback.clear()
  @dialog = :save
}

// Returns the pond as it would be saved, or fails with a mistake in the form.
pub fn App.to_scene(self) -> Scene {
  Scene {
    name: @form.trimmed_name(),
    hint: @form.hint,
    rhythm: @tank().motor.rhythm,
    layout: @tank().layout,
    corks: @corks.map(cork => cork.spot),
    challenge: if @lily is some(lily) { @form.challenge(lily.spot) } else { none },
  }
}

// `saved` is all that the file holds, now that it has the pond with this name.
pub fn App.finish_saving(edit self, name: Str, saved: Library) {
  // A save never takes the name of a pond in the menu without a warning about that name.
  proved require @form.feedback.warned_of()?.name == name
    or every scene in @menu.scenes { scene.name != name }

  claim not @menu.passed.has(name) and @menu.keeps_ticks_honest(old @menu)

  _ = @menu.passed.swap_remove(name)
  @menu.bring_in(saved)
  @menu.chosen = @menu.position_of(name) else panic("it was just saved")
  (@title, @dialog) = (name, none)
  @notice = "Saved. Press o to open it."
}

pub fn App.begin_handing_in(edit self) {
  @slip.name = @student else ""
  @slip.feedback.clear()
  @dialog = :hand_in
}

// Returns the attempt as it would be handed in at this moment.
pub fn App.to_entry(self, student: Student) -> Entry {
  claim result.challenge == @title and result.student == student
  claim @bench is :challenge(attempt) and result.is_record_of(attempt)

  :challenge(attempt) = @bench else panic("only an attempt has the form for handing in")
  Entry.new(@title, student, attempt, @corks.map(cork => cork.spot))
}

// `saved` is all that the file holds, now that it has this entry.
pub fn App.finish_handing_in(edit self, entry: Entry, saved: Library) {
  claim identical(@bench, old @bench)
    and @title == old @title
    and @menu.keeps_ticks_honest(old @menu)
  claim entry.is_current(saved.menu()) or @notice == uncounted_notice

  @menu.bring_in(saved)
  @slip.feedback.clear()
  (@student, @dialog) = (entry.student, none)

  // This copy's own menu won't do, since it keeps a challenge that has left the file.
  @notice = if entry.outcome(saved.menu()) is :other_terms {
    uncounted_notice
  } else {
    "Handed in as {entry.student}."
  }
}

// Lists the chosen challenge's entries. The menu is reset, so that an entry opens on the terms
// that its result was worked out from.
pub fn App.open_class_list(edit self, saved: Library) {
  claim identical(@bench, old @bench)
    and @title == old @title
    and @menu.keeps_ticks_honest(old @menu)
  claim @menu.markbook.is_true_to(@menu.scenes, saved.entries)

  (@class_list, @dialog) = (ClassList { challenge: @menu.chosen_scene().name }, :class_list)
  @menu.reset_to(saved)
}

// Starts an attempt at the challenge as it now stands, with the entry's pieces and corks. If it
// can't, the class list says why.
pub fn App.open_entry(edit self, entry: Entry) {
  claim @menu.scenes == old @menu.scenes and @menu.passed == old @menu.passed
  claim (identical(@bench, old @bench) and @title == old @title and @class_list.problem is not none)
    or (@title == entry.challenge
      and @history.earlier.is_empty()
      and @bench is :challenge(attempt)
      and offers(@menu.scenes, @title, attempt.terms)
      and attempt.is_start_with(attempt.terms, entry.pieces))

  some(index) =
    @menu.position_of(entry.challenge) else return @refuse_entry("its challenge has gone")
  terms = @menu.scenes[index].terms() else return @refuse_entry("its challenge has gone")
  attempt = Attempt.resume(terms, entry.pieces) catch misfit {
    return @refuse_entry(misfit.message())
  }

  @menu.chosen = index
  @open_chosen()
  afloat = entry.corks.filter(spot => attempt.tank.layout.at(spot).floor is not :wall)
  (@bench, @corks, @student) =
    (:challenge(attempt), afloat.map(spot => Cork.new(spot)), entry.student)
}

fn App.refuse_entry(edit self, reason: Str) { @class_list.problem = "Not opened: {reason}." }
