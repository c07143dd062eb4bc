// Copies of the real main share a simulated machine. Unlike a Session, they go on receiving keys
// while they wait for the file, and time passes meanwhile.
import extra/tui
import server/scenarios { HostProcess, read_file, run_command, set_disk_fault, start_command }
import ./main
import ./screen_tests/helpers { prompt }

// A running copy, and what its terminal shows.
type Seat { process: HostProcess, pane: tui.Pane, bytes_shown: Size = 0 }

fn Seat.start() -> Seat {
  var started = Seat {
    process: start_command("", has_terminal: true),
    pane: tui.Pane.new(80, 24, 0),
  }

  expect started.press("", wait: 100ms).contains("Ripple Pond")
  started
}

// Types the keys, and returns the text that's on the screen after so long.
fn Seat.press(edit self, typed: Str, wait: Duration = 20ms) -> ignorable Text {
  @process.type_text(typed)
  scenarios.wait(wait)
  output = @process.terminal_output()
  _ = @pane.push(output.bytes[@bytes_shown..])
  @bytes_shown = output.size
  @pane.frame(0).text()
}

// Saves a pond named Tub, and holds the file for so long while it does.
fn Seat.keep_file_busy(edit self, time: Duration) {
  set_disk_fault(:slow(time))
  @press("pv\x15Tub\r")
  set_disk_fault(:ok)
}

// Whether some pond or entry in the file has a wall.
fn is_wall_saved() -> Bool { scenarios.holds(read_file("ponds.json"), "#") }

// These keys open a pond from the menu, and pause it.
const open_empty_pond = "o\x1b[H" + "\x1b[B".repeat(6) + "\rp"
const open_breakwater = "o\x1b[H" + "\x1b[B".repeat(7) + "\rp"

test "the first lesson in README.md goes as it says" with scenarios {
  set_time_limit(120s)
  scenarios.run(main.main, autostart: false, () => {
    var mine = Seat.start()
    expect mine.press("o" + "\x1b[B".repeat(7) + "\r").contains("Ripple Pond: Breakwater")
    expect mine.press("l lllkkkw" + "jjjjjj hhhkkkw", wait: 10s).contains("Passed!")
    expect mine.press("vAnn\r").contains("Handed in as Ann.")
    mine.process.type_text("q")
    expect mine.process.wait_for_exit(1s) == 0
    expect run_command("--results").stdout
      == "challenge,student,result,pieces\nBreakwater,Ann,Passed,7\n"
  })
}

test "an Enter that's pressed while the form waits for the file doesn't replace a pond"
    with scenarios {
  scenarios.run(main.main, autostart: false, () => {
    var mine = Seat.start(), other = Seat.start()
    expect mine.press("{open_empty_pond}HHHHHHKKKKljw").contains(" 1,1: wall")
    expect mine.press("v\x15Mine\r").contains("Saved.")
    expect mine.press("{open_empty_pond}v\x15Mine").contains("Ripple Pond: Empty pond")
    other.keep_file_busy(1500ms)
    expect not mine.press("\r", wait: 1200ms).contains("already saved")
    text = mine.press("\r", wait: 5s)
    expect is_wall_saved()
    expect text.contains("Mine is already saved.") and text.contains(prompt)
    expect mine.press("\r").contains("Saved.") and not is_wall_saved()
  })
}

type Tenths = Int where 0 <= it <= 25
type Move = enter | watch(Tenths) | shrink(Tenths)
type Moves = List<Move> where it.size <= 8

test "however Enter is timed, it confirms only a warning that's been shown for a quiet second" (
  moves: Moves,
  busy: Tenths,
  is_hand_in: Bool,
) with scenarios {
  set_time_limit(120s)
  scenarios.run(main.main, autostart: false, () => {
    var mine = Seat.start(), other = Seat.start()
    (opening, warning) = if is_hand_in {
      (open_breakwater, "This would replace Jo's entry")
    } else {
      (open_empty_pond, "Jo is already saved.")
    }

    mine.press("{opening}wv\x15Jo\r")
    mine.press("xv")
    other.keep_file_busy(100ms * busy)

    // This is how long the warning has been in sight with no Enter, to within one glance.
    var quiet = 0s, text = ""
    for move in [Move.enter] + moves + [:watch(25), :enter, :watch(11), :enter] {
      match move {
        :enter if text.contains(prompt) => break
        :enter if quiet >= 1s => {}  // The prompt is due, and may come before this would be read.
        :enter => {
          mine.process.type_text("\r")
          quiet = 0s
        }
        :shrink(tenths) => {
          mine.process.resize(79, 24)
          mine.press("", wait: 100ms * (tenths + 1))
          mine.process.resize(80, 24)
          had_prompt = text.contains(prompt)
          text = mine.press("", wait: 50ms)
          expect if text.contains(prompt) { quiet >= 950ms } else { not had_prompt }
          if not text.contains(prompt) { quiet = 0s }
        }
        :watch(tenths) => for _ in 0..tenths * 2 {
          if text.contains(warning) { quiet += 50ms }
          text = mine.press("", wait: 50ms)
          expect is_wall_saved()
          expect if text.contains(prompt) { quiet >= 950ms } else { quiet <= 1s }
        }
      }
    }

    expect text.contains(warning) and text.contains(prompt)
    mine.press("\r", wait: 2s)
    expect not is_wall_saved()
  })
}

test "a held Enter doesn't confirm a warning while the program is held up" with scenarios {
  scenarios.run(main.main, autostart: false, () => {
    var mine = Seat.start()
    mine.press("{open_empty_pond}wv\x15Mine\r")
    expect mine.press("xv\r", wait: 200ms).contains("Mine is already saved.")
    mine.process.signal(:stop)
    for _ in 0..15 { mine.press("\r", wait: 100ms) }
    mine.process.signal(:cont)
    expect not mine.press("", wait: 900ms).contains(prompt) and is_wall_saved()
    expect mine.press("", wait: 200ms).contains(prompt)
  })
}

test "q and Ctrl-C end the program from a form that a small terminal hides" with scenarios {
  scenarios.run(main.main, autostart: false, () => {
    var mine = Seat.start()
    mine.press("v")
    mine.process.resize(79, 24)
    expect mine.press("").contains("Enlarge it")
    (key, code) = each(("q", 0), ("\x03", 130))
    mine.process.type_text(key)
    expect mine.process.wait_for_exit(1s) == code
  })
}

test "a key that comes just after a resize goes by the new size" with scenarios {
  scenarios.run(main.main, autostart: false, () => {
    var mine = Seat.start()
    mine.press("pw")
    mine.process.signal(:stop)
    mine.process.resize(79, 24)
    mine.press("x")
    mine.process.signal(:cont)
    mine.press("")
    mine.process.resize(80, 24)
    expect mine.press("").contains("30,20: wall")
  })
}
