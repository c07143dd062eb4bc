// What the teacher has typed about the pond that she's saving.
import unicode
import ./attempt { Challenge, Kit }
import ./layout { Spot }
import ./library { Clash }
import ./scene { Scene }
import ./trial { Goal, Positive }

pub data Form {
  name: Text,
  hint: Text,
  // These are only used if the pond has a lily.
  limit: Text = "0.15",
  cycles: Text = "8",
  walls: Text = "20",
  shelves: Text = "0",
  dippers: Text = "0",
  // Why the last try didn't save it.
  problem: Text? = none,
  // The pond that she's been warned she would replace.
  warned_of: Clash? = none,
}

pub table Mistake | message: Str {
  limit           | "the limit must be 0.01 or more, with at most two decimals"
  cycles          | "the cycles must be a whole number, 1 or more"
  kit             | "each count of pieces must be a whole number, 0 or more"
}

type Millimeters = Decimal(2)

pub fn Form.new(scene: Scene) -> Form {
  (name, hint) = (scene.name, scene.hint)
  Challenge { goal, kit, lily: _ } = scene.challenge else return Form { name, hint }
  Form {
    name,
    hint,
    limit: "{Millimeters.units(goal.limit)}",
    cycles: "{goal.cycles}",
    walls: "{kit.walls}",
    shelves: "{kit.shelves}",
    dippers: "{kit.dippers}",
  }
}

pub fn Form.trimmed_name(self) -> Text { unicode.trim(@name) }

// Any other problem stays on show.
pub fn Form.withdraw_warning(edit self) {
  if @warned_of is not none { (@problem, @warned_of) = (none, none) }
}

pub fn Form.challenge(self, lily: Spot) -> Challenge {
  millimeters = Millimeters.read(@limit.trim()) else fail Mistake.limit
  limit = Positive.of(millimeters.units) else fail Mistake.limit
  cycles = Positive.of(@cycles.trim().to_int() else fail Mistake.cycles) else fail Mistake.cycles
  kit = Kit { walls: count_in(@walls), shelves: count_in(@shelves), dippers: count_in(@dippers) }
  Challenge { lily, goal: Goal { limit, cycles }, kit }
}

fn count_in(typed: Str) -> Size {
  Size.of(typed.trim().to_int() else fail Mistake.kit) else fail Mistake.kit
}
