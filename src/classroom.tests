// Copies of the real main share a simulated machine. Unlike a Session, they go on receiving keys
// while they wait for the file, and time passes meanwhile.
import json
import extra/tui
import server/scenarios { HostProcess, read_file, set_disk_fault, start_command }
import ./library
import ./main

// A running copy, and what its terminal shows.
type Seat { process: HostProcess, pane: tui.Pane, bytes_shown: Size = 0 }

fn Seat.start() -> Seat {
  var started = Seat {
    process: start_command("", has_terminal: true),
    pane: tui.Pane.new(80, 24, 0),
  }

  expect started.press("", wait: 100ms).contains("Ripple Pond")
  started
}

// Types the keys, and returns the text that's on the screen after so long.
fn Seat.press(edit self, typed: Str, wait: Duration = 20ms) -> ignorable Text {
  @process.type_text(typed)
  scenarios.wait(wait)
  output = @process.terminal_output()
  _ = @pane.push(output.bytes[@bytes_shown..])
  @bytes_shown = output.size
  @pane.frame(0).text()
}

// Saves a pond named Tub, and holds the file for so long while it does.
fn Seat.keep_file_busy(edit self, time: Duration) {
  set_disk_fault(:slow(time))
  @press("pv\x15Tub\r")
  set_disk_fault(:ok)
}

fn in_file() -> library.Library {
  json.decode<library.Library>(read_file("ponds.json") else panic("it's been saved"))
}

// These keys open a pond from the menu, and pause it.
const open_empty_pond = "o\x1b[H" + "\x1b[B".repeat(6) + "\rp"

test "an Enter that's pressed while the form waits for the file doesn't replace a pond"
    with scenarios {
  scenarios.run(main.main, autostart: false, () => {
    var mine = Seat.start(), other = Seat.start()
    expect mine.press("{open_empty_pond}HHHHHHKKKKljw").contains(" 1,1: wall")
    expect mine.press("v\x15Mine\r").contains("Saved.")
    expect mine.press("{open_empty_pond}v\x15Mine").contains("Ripple Pond: Empty pond")
    other.keep_file_busy(1500ms)
    expect not mine.press("\r", wait: 1200ms).contains("already saved")
    text = mine.press("\r", wait: 5s)
    expect in_file().ponds[0].layout.piece_count() == 1
    expect text.contains("Mine is already saved.") and text.contains("Press Enter again")
    expect mine.press("\r").contains("Saved.") and in_file().ponds[0].layout.piece_count() == 0
  })
}
