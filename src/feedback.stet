// What a form says about its last Enter, which is a failure or a warning. A warning is raised by
// `warn`, gets its second on the screen from `count_down`, and is confirmed through `accept_enter`.
import extra/term_ui as ui

// `T` is the kind of thing that the form may replace.
pub type Feedback<T: Copy> { message: Message<T>, countdown: Countdown }

type Message<T> = nothing | failure(reason: Text) | warning(words: Text, about: T)

pub fn Feedback.new() -> Feedback<T> { Feedback { message: :nothing, countdown: Countdown.new() } }

pub fn Feedback.report_failure(edit self, reason: Str) { @message = :failure(reason) }

pub fn Feedback.warn(edit self, words: Str, take about: T) { @message = :warning(words, about) }

pub fn Feedback.clear(edit self) { @message = :nothing }

// A failure stays on show.
pub fn Feedback.withdraw_warning(edit self) {
  if @message is :warning(_, _) { @clear() }
}

pub fn Feedback.warned_of(self) -> T? {
  if @message is :warning(_, about) { about } else { none }
}

// Call this in each pass in which the form can be seen.
pub fn Feedback.count_down(edit self) {
  if @message is :warning(_, _) { @countdown.run() }
}

pub spec fn Feedback.has_had_its_second(self) -> Bool { @countdown.stage is :over }

// Returns whether the form may act on an Enter. Either way, a warning's second starts again.
pub fn Feedback.accept_enter(edit self) -> Bool {
  is_early = @message is :warning(_, _) and not @countdown.is_over()
  @countdown.restart()
  not is_early
}

pub fn Feedback.words(self) -> Text? {
  match @message {
    :nothing => none
    :failure(reason) => reason
    :warning(words, _) if @countdown.is_over() => "{words}\nPress Enter again to replace it."
    :warning(words, _) => words
  }
}

// The second for which a warning has to be on the screen, with no Enter, before one confirms it.
// `round` is in the timers' names, so that one from before a restart can't count after it.
type Countdown { stage: Stage, round: Int }

// The second has a moment before it, for drawing, and one after it, for reading keys.
type Stage =
  // The view's clock stands still while it waits for the file, so a second that began along with
  // the warning could be over before that was drawn.
  | drawing
  | showing
  // If the program has been held up, a timer fires ahead of an Enter that was pressed before it.
  | catching_up
  | over

fn Countdown.new() -> Countdown { Countdown { stage: :drawing, round: 0 } }

fn Countdown.is_over(self) -> Bool { @stage is :over }

fn Countdown.restart(edit self) { (@stage, @round) = (:drawing, @round + 1) }

fn Countdown.run(edit self) {
  if @stage is :drawing and ui.after("drawn {@round}", 1ms) { @stage = :showing }
  if @stage is :showing and ui.after("shown {@round}", 1s) { @stage = :catching_up }
  if @stage is :catching_up and ui.after("caught up {@round}", 20ms) { @stage = :over }
}
