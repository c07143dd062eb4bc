// The second for which a warning has to be on the screen, with no Enter, before one confirms it.
import extra/term_ui as ui

// The second has a moment before it, for drawing, and one after it, for reading keys.
type Stage =
  // The view's clock stands still while it waits for the file, so a second that began along with
  // the warning could be over before that was drawn.
  | drawing
  | showing
  // If the program has been held up, a timer fires ahead of an Enter that was pressed before it.
  | catching_up
  | over

// `round` is in the timers' names, so that one from before a restart can't count after it.
pub type Countdown { stage: Stage, round: Int }

pub fn Countdown.new() -> Countdown { Countdown { stage: :drawing, round: 0 } }

pub fn Countdown.is_over(self) -> Bool { @stage is :over }

pub fn Countdown.restart(edit self) { (@stage, @round) = (:drawing, @round + 1) }

// Call this in each pass that shows the warning.
pub fn Countdown.run(edit self) {
  if @stage is :drawing and ui.after("drawn {@round}", 1ms) { @stage = :showing }
  if @stage is :showing and ui.after("shown {@round}", 1s) { @stage = :catching_up }
  if @stage is :catching_up and ui.after("caught up {@round}", 20ms) { @stage = :over }
}
