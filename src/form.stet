// What has been typed in the two forms.
import unicode
import ./attempt { Challenge, Kit }
import ./entry { Entry }
import ./feedback { Feedback }
import ./layout { Spot }
import ./library { Clash }
import ./scene { Scene }
import ./trial { Goal, Positive }

// The form for handing in.
pub data Slip { name: Text = "", feedback: Feedback<Entry> = Feedback.new() }

// The form for saving a pond.
pub data Form {
  name: Text,
  hint: Text,
  // These are only used if the pond has a lily.
  limit: Text = "0.15",
  cycles: Text = "8",
  walls: Text = "20",
  shelves: Text = "0",
  dippers: Text = "0",
  feedback: Feedback<Clash> = Feedback.new(),
}

pub table Mistake | message: Str {
  limit           | "the limit must be 0.01 or more, with at most two decimals"
  cycles          | "the cycles must be a whole number, 1 or more"
  kit             | "each count of pieces must be a whole number, 0 or more"
}

pub Mistake is Shown {
  fn text(self) -> Text { @message }
}

type Millimeters = Decimal(2)

pub fn Form.new(scene: Scene) -> Form {
  (name, hint) = (scene.name, scene.hint)
  Challenge { goal, kit, lily: _ } = scene.challenge else return Form { name, hint }
  Form {
    name,
    hint,
    limit: "{Millimeters.units(goal.limit)}",
    cycles: "{goal.cycles}",
    walls: "{kit.walls}",
    shelves: "{kit.shelves}",
    dippers: "{kit.dippers}",
  }
}

pub fn Form.trimmed_name(self) -> Text { unicode.trim(@name) }

pub fn Form.challenge(self, lily: Spot) -> Challenge {
  millimeters = Millimeters.read(@limit.trim()) else fail Mistake.limit
  limit = Positive.of(millimeters.units) else fail Mistake.limit
  cycles = Positive.of(@cycles.trim().to_int() else fail Mistake.cycles) else fail Mistake.cycles
  kit = Kit { walls: count_in(@walls), shelves: count_in(@shelves), dippers: count_in(@dippers) }
  Challenge { lily, goal: Goal { limit, cycles }, kit }
}

fn count_in(typed: Str) -> Size {
  Size.of(typed.trim().to_int() else fail Mistake.kit) else fail Mistake.kit
}
