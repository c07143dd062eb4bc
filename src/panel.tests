import ./attempt { Challenge, Kit, Terms }
import ./layout { Layout, Spot }
import ./trial { Goal }

test "a gap that's too narrow is shown in red, whether or not the motor runs" {
  lily = Spot { x: 0, y: 0 }
  var setup = Layout.new()
  setup.lay(:dipper, [Spot { x: 9, y: 9 }])
  kit = Kit { walls: 1, shelves: 0, dippers: 0 }
  challenge = Challenge { lily, goal: Goal { limit: 1, cycles: 1 }, kit }
  var attempt = Attempt.new(Terms { challenge, setup, rhythm: 20 })
  attempt.lay(:wall, [Spot { x: 1, y: 1 }])
  if each(false, true) { attempt.switch_motor() }
  expect verdict(attempt, Cork.new(lily)) == ("Gap too narrow", :red)
}
