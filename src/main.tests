// These tests run the real main on a fake terminal. Time is simulated, so waiting takes no time.
import sockets { FakeSignals }
import system { FakeDisk, FakeEnv, FakeLog, FakeStdin, FakeStdout }
import unix { FakeTerminal }
import ./samples { built_in, entry_for }

with Env = FakeEnv.new(),
  Fs, Disk, FileInfo, FileControl = FakeDisk.new(),
  Log = FakeLog.new(),
  Signals = FakeSignals.new(),
  Stdin = FakeStdin { input: [], stays_open: true },
  Stdout, Console = FakeStdout.new(),
  Terminal = FakeTerminal.new()

test "q quits, and the terminal is put back" {
  // If the q were lost, the program would rightly keep running.
  run_as_written()
  Stdin.after(1s, "w")
  Stdin.after(2s, "q")
  expect main() == 0 and Terminal.mode is :normal
  expect Stdout.out.contains("Ripple Pond")
}

test "Ctrl-C isn't a success" {
  run_as_written()
  Stdin.after(1s, "\x03")
  expect main() == 130
}

test "the terminal is put back after SIGTERM" {
  run_as_written()  // If the signal were lost, the program would rightly keep running.
  Signals.after(1s, :term)
  _ = main()
  expect Terminal.mode is :normal and Signals.exit_signal == :term
}

test "it says so if there's no terminal" {
  Terminal.attached = false
  expect main() == 1 and Log.lines.any(line => line.contains("can't use the terminal"))
}

test "a pond that's saved is in the menu the next time" {
  run_as_written()
  Stdin.after(100ms, "v\x15Mill pond\rq")
  expect main() == 0 and Fs.files.has("ponds.json")
  Stdout.out.clear()
  Stdin.after(100ms, "o\x1b[F\r")
  Stdin.after(300ms, "q")
  expect main() == 0 and Stdout.out.contains("Mill pond")
}

test "it doesn't start on a file that isn't a list of ponds" {
  Env.arguments = ["shopping.txt"]
  Fs.files["shopping.txt"] = copy "milk".bytes
  Stdin.after(100ms, "q")
  expect main() == 1 and Fs.files["shopping.txt"] == "milk"
  expect Log.lines.any(line => line.contains("can't read the saved ponds"))
}

const heading = "challenge,student,result,pieces\n"

test "--results prints the entries, with no terminal, and changes nothing" {
  run_as_written()
  breakwater = built_in("Breakwater")
  for entry in [
    entry_for(built_in("The harbor"), `Li, "Jo"`),
    entry_for(breakwater, "Cy", walls: 5),
    entry_for(breakwater, "Bo", has_passed: true, walls: 15),
    entry_for(breakwater, "Ann", has_passed: true, walls: 7),
  ] {
    _ = library.hand_in("year-9.json", entry, none)
  }

  before = copy Fs.files
  Terminal.attached = false
  Env.arguments = ["--results", "year-9.json"]
  expect main() == 0 and Fs.files == before and Log.lines.is_empty()
  expect Stdout.out == heading + """
    Breakwater,Ann,Passed,7
    Breakwater,Bo,Passed,15
    Breakwater,Cy,Not yet,5
    The harbor,"Li, ""Jo\"\"\",Not yet,0

    """
}

test "--results prints the heading alone if there's no file, and makes none" {
  run_as_written()
  Env.arguments = ["--results"]
  expect main() == 0 and Stdout.out == heading and Fs.files.is_empty()
}

test "--results prints only an error if the file is damaged" {
  Env.arguments = ["--results"]
  Fs.files["ponds.json"] = copy `{"ponds": [], "entries": [{}]}`.bytes
  expect main() == 1 and Stdout.out.is_empty()
  expect Log.lines.any(line => line.contains("can't read the saved ponds"))
}
