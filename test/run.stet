// Types into the built program, PROGRAM, on a terminal of its own, and checks what it draws.
//
// A teacher saves a challenge, a student passes it in a second run, a class hands in, and then she
// fills the pond.
import exec
import net
import settings
import tasks
import extra/tui

// A key sequence to type, and the text that the screen should then come to show.
type Step = (Text, Text)

// Plays the program's output on `screen`, which is a terminal emulator, until that shows `text`.
// The pond never stops drawing, so a pause in the output isn't enough to give up on.
fn wait_for(terminal: net.Conn, edit screen: tui.Pane, text: Str) {
  deadline = Clock.monotonic() + 40s
  while not screen.frame(0).text().contains(text) {
    output = tasks.limit_waits(10s, () => terminal.next()) catch _ { none }
    if output is some(bytes) and Clock.monotonic() < deadline {
      _ = screen.push(bytes)
    } else {
      panic("it didn't show {text}, but {screen.frame(0).text()}")
    }
  }
}

fn play(steps: [Step]) {
  program = settings.program("PROGRAM") else panic("PROGRAM isn't set")
  options = exec.Start {
    input: :terminal,
    output: :terminal,
    rows: 24,
    columns: 80,
    input_permit: exec.any_input(),
  }

  :started(child) = exec.start(program, options) else panic("it didn't start")
  terminal = Exec.stream(child, :input) else panic("it has no terminal")
  var screen = tui.Pane.new(80, 24, 0)
  wait_for(terminal, edit screen, "Two dippers")
  for (keys, expected) in steps {
    terminal.add(keys.bytes)
    wait_for(terminal, edit screen, expected)
  }

  terminal.add("q".bytes)

  // Read to the end, since it can't end while the terminal's buffer is full.
  while tasks.limit_waits(10s, () => terminal.next()) is not none {}
  if not exec.wait_for_end(child) is :exited(0) { panic("it didn't end cleanly") }
}

fn expect_results(rows: [Text]) {
  program = settings.program("PROGRAM") else panic("PROGRAM isn't set")
  printed = exec.output(exec.any_command(program.words() + ["--results"]), timeout: 30s)
  if printed != "challenge,student,result,pieces\n{rows.join("\n")}\n" {
    panic("it printed {printed}")
  }
}

fn main() {
  // The lily goes on the rough line between the two dippers. Ctrl-U clears a field.
  play([("yv", "Save this challenge"), ("\x15Midway\t\t\t\x152\t\t\t\x152\r", "Saved.")])

  // The student tries a fence, and then opposed dippers as far from the lily as the teacher's.
  play([
    ("o\x1b[F\r", "Ripple Pond: Midway"),
    ("", "Too rough"),
    ("hwlkwljw", "Gap too narrow"),
    ("hjw", "Fenced in"),
    ("xkkxljxhhxl", "Counting in"),
    ("KKjHHHHldddJJJJkkddd", "Passed!"),
    ("vAnn\r", "Handed in as Ann."),
  ])

  // A class hands in at the bell, each from a copy of their own.
  class = List.filled_by(12, i => "Student {i + 10}")
  _ = tasks.map(class, name => play([("o\x1b[F\rv{name}\r", "Handed in as {name}.")]))

  // The teacher watches the pass happen again.
  play([("o\x1b[F", "1 of 13 passed"), ("c", "Student 10"), ("\r", "Counting in"), ("", "Passed!")])

  // This challenge gives a wall for every tile. The student lays them all, cuts a channel from the
  // dippers to the lily, and then widens it. Its name is a built-in one's.
  to_right_edge = "L".repeat(12)
  play([
    ("yv\x15Breakwater\t\t\t\t\x152400\r\r", "Breakwater is a built-in pond's name"),
    ("", "Press Enter again to replace it."),
    ("\r", "Saved."),
    ("o\rHHHHHHKKKK {to_right_edge}JJJJJJJJ\tw", "Fenced in"),
    ("HHHHHHHHHHlKKKKK JJjjxKk LLLLx", "Gap too narrow"),
    ("Kkk HHHHhJJJx", "Counting in"),
    ("u", "Gap too narrow"),
    ("LLLLlKKK HHHHhJJJx", "Counting in"),
    ("mrvMax\r", "Handed in as Max."),
    ("oc", "Not yet"),
    ("\r", "Counting in"),
  ])

  // Max has a wall on every tile but those of a channel that's 22 by 16.
  expect_results(
    ["Breakwater,Max,Not yet,2048", "Midway,Ann,Passed,2"]
      + class.map(name => "Midway,{name},Not yet,0")
  )

  // The fullest pond has a dipper on every tile, and a cork on all but three. Nothing is drawn
  // while keys are waiting, so they're typed a row at a time.
  var steps: List<Step> = [("HHHHHHKKKK {to_right_edge}JJJJJJJJ\td", "59,39: dipper")]
  for y in reverse 0..40 {
    steps.push(("ch".repeat(60), " 0,{y}: dipper"))
    steps.push(("k{to_right_edge}", " 59,{max(y - 1, 0)}: dipper"))
  }

  play(steps + [("v\x15Full\r", "Saved.")])

  // She lays shallows and walls over all of it in turn, 100 times, and then takes that back.
  both_ways = " {to_right_edge}JJJJJJJJa HHHHHHHHHHHHKKKKKKKKw"
  play([
    ("o\x1b[F\r", "Ripple Pond: Full"),
    ("HHHHHHKKKK", "Cork 2397"),
    (" \t {both_ways.repeat(50)}", " 0,0: wall"),
    ("u".repeat(99), "Undone."),
    ("u", "Cork 2397"),
    ("l", " 1,0: dipper in deep water"),
    ("u", "Nothing to undo."),
  ])
}
