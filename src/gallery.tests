import ./attempt { Attempt }
import ./motor { steps_per_second }
import ./samples { attempt_at }
import ./trial { per_hundredth }

// One way to pass each challenge.
fn solution(name: Str) -> List<Move> {
  match name {
    "Breakwater" => [line(:wall, 32, 20, 39, 13), line(:wall, 32, 20, 39, 27)]
    "Ripple against ripple" => List.filled(3, dot(:dipper, 14, 28))
    "Move the calm band" => [shape(:box, :shallows, 14, 7, 16, 18)]
    "Out of focus" => [shape(:box, :shallows, 5, 20, 7, 39)]
    "The harbor" => [line(:wall, 49, 17, 49, 23)]
    else => panic("{name} has no solution")
  }
}

// Returns the attempt once these moves have had 20 seconds to work.
fn played_out(scene: Scene, moves: [Move]) -> Attempt {
  var attempt = attempt_at(scene)
  for move in moves { attempt.lay(move.piece, move.stroke.spots()) }
  for _ in 0..20 * steps_per_second { attempt.step() }
  attempt
}

test "no challenge is passed by doing nothing" {
  set_time_limit(120s)
  expect not played_out(each(challenges()), []).is_passed()
}

test "every challenge can be passed, and not just in a lull" {
  set_time_limit(120s)
  scene = each(challenges())
  var attempt = played_out(scene, solution(scene.name))
  expect attempt.is_passed()

  Challenge { lily, goal, .. } = attempt.terms.challenge
  for _ in 0..5 * steps_per_second {
    attempt.step()
    expect attempt.tank.water.level_at(lily).abs() < goal.limit * per_hundredth
  }
}

test "every hint fits on the status line" { expect scenes().all(scene => scene.hint.size <= 78) }
