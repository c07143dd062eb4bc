// Time, the motor, and the ways to watch the water.
import system { FakeDisk }
import ../layout { Spot }
import ../water
import ./helpers { Screen }

with Fs, Disk, FileInfo, FileControl = FakeDisk.new()

test "ripples spread by themselves, until the pond is paused" {
  var screen = Screen.with_one_dipper()
  screen.wait(1s)
  before = screen.level(20, 20)
  expect before != 0 and screen.level(55, 20) == 0
  expect screen.press("p").contains("Paused")
  screen.wait(1s)
  expect screen.level(20, 20) == before
  screen.press(".")
  expect screen.level(20, 20) != before
}

test "stilled water stays still while the motor is off" {
  var screen = Screen.with_one_dipper()
  screen.wait(500ms)
  expect screen.press("mr").contains("Motor off")
  screen.wait(500ms)
  expect screen.tank().water == water.Water.still()
}

test "stilling the water wipes the long exposure, and starts a challenge's wait again" {
  var screen = Screen.with_challenge(limit: 100)
  expect screen.wait(3s).contains("Calm so far")
    and screen.app.workspace.exposure.roughness(30, 40) > 0
  expect screen.press("r").contains("Counting in 3 s")
  expect screen.tank().water == water.Water.still()
  expect screen.app.workspace.exposure.roughness(30, 40) == 0
}

test "a second on the clock is a second in the pond, for the lily too" {
  var screen = Screen.with_challenge(limit: 100)
  var tank = copy screen.tank(), levels = List<Int>()
  screen.wait(2s)
  for _ in 0..120 {
    tank.step()
    levels.push(tank.water.level_at(Spot { x: 18, y: 20 }))
  }

  expect screen.tank() == tank and screen.app.workspace.lily?.levels == levels
}

test "the rhythm changes by tenths, within its range" {
  var screen = Screen.with_one_dipper()
  expect screen.press("++-").contains("1.6 Hz")
  expect screen.press("+".repeat(20)).contains("2.5 Hz")
  expect screen.press("-".repeat(20)).contains("0.8 Hz")
}

test "a cork graphs the water beneath it, and c picks it up again" {
  var screen = Screen.with_one_dipper()
  screen.press("HHcLLLLLLLc")
  text = screen.wait(1s)
  expect screen.app.workspace.corks[0].levels.last() == screen.level(20, 20)
  expect screen.app.workspace.corks[0].motion() > water.per_millimeter / 2
  expect text.lines().any(line => line.contains("Cork 2") and line.contains("±0.00 mm"))
  expect not screen.press("c").contains("Cork 2")
}

test "if there's no room for every graph, the corks near the cursor have one" {
  var screen = Screen.with_one_dipper()
  text = screen.press("cl".repeat(12))
  expect text.contains("123456789ooo") and text.contains("Cork 12") and not text.contains("Cork 2")
  expect screen.press("HHH").contains("Cork 2")
}

test "e switches to the long exposure, which is already developed" {
  var screen = Screen.with_one_dipper()
  screen.wait(1s)
  expect screen.press("e").contains("Long exposure")
  expect screen.app.workspace.exposure.roughness(30, 40) > 0
  expect not screen.press("e").contains("Long exposure")
}

test "without colors, the pond is drawn in symbols" {
  var screen = Screen.with_one_dipper()
  screen.palette = each(:no_color, :ansi16)
  screen.press("wjwl")
  row = screen.wait(500ms).lines()[11]
  expect row.contains("@") and row.contains("░") and row.contains("█X")
}
