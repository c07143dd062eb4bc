// The warning before a pond or an entry is replaced. The tests in which Enter comes while the
// program is busy need the real main, so they're in classroom.tests.
import system { FakeDisk }
import ../gallery
import ../layout { Layout, Spot }
import ../library
import ../samples { built_in, entry_for, save_warned }
import ../scene { Scene }
import ./helpers { Screen, clear, prompt, result_rows, saved_entries, saved_ponds }

with Fs, Disk, FileInfo, FileControl = FakeDisk.new()

test "replacing a saved pond takes a second Enter, for that name" {
  var screen = Screen.with_one_dipper()
  screen.press("v{clear}a\rv{clear}b\r")
  expect screen.press("wv\r").contains("b is already saved")
  expect screen.press("{clear}a\r").contains("a is already saved")
  expect screen.confirm().contains("Saved.")
  floors = saved_ponds().map(scene => scene.layout.at(screen.app.workspace.cursor).floor)
  expect floors == [:wall, :deep]
}

test "replacing a built-in pond takes a second Enter, and no more once it's saved too" {
  var screen = Screen.with_one_dipper()
  screen.open("Two dippers")
  text = screen.press_and_count_down("wv\r")
  expect text.contains("Save this pond") and text.contains("Two dippers is a built-in pond's name")
  expect text.contains("Press Enter again to replace it.") and Fs.files.is_empty()
  expect screen.press("\r").contains("Saved.")
  first = saved_ponds()
  expect first == [screen.app.to_scene()]

  again = screen.press_and_count_down("lwv\r")
  expect again.contains("built-in") and again.contains("already saved")
  expect again.contains("Press Enter again to replace it.") and saved_ponds() == first
  expect screen.press("\r").contains("Saved.")
  expect saved_ponds() == [screen.app.to_scene()]
}

test "a saved pond that's gone from the file, but is still in the menu, takes a second Enter" {
  var screen = Screen.with_one_dipper()
  expect screen.press("v{clear}a\r").contains("Saved.")
  _ = Fs.files.swap_remove("ponds.json")
  expect screen.press("wv\r").contains("a is already in the menu") and Fs.files.is_empty()
  expect screen.confirm().contains("Saved.")
}

test "each built-in name has its own warning, and a new name needs none" {
  var screen = Screen.with_one_dipper()
  screen.open("Breakwater")
  expect screen.press("oev\r").contains("Breakwater is a built-in")
  expect screen.press("{clear}The harbor\r").contains("The harbor is a built-in")
  expect Fs.files.is_empty()
  expect screen.press("{clear}Mine\r").contains("Saved.")
  expect saved_ponds().map(scene => scene.name) == ["Mine"]
  expect gallery.scenes().all(scene => screen.app.menu.scenes.has(scene))
}

test "changing the name or closing the form withdraws the warning, even if the name comes back" {
  var screen = Screen.with_one_dipper()
  expect screen.press_and_count_down("v{clear}a\rwv\r").contains("Enter again")
  (away, back) = each(("b", "\x7f"), (" ", "\x7f"), (clear, "a"), ("\x1b", "v"))
  expect not screen.press(away).contains("Enter again")
  expect screen.press_and_count_down("{back}\r").contains("Enter again")
  expect screen.press("\tA hint.\r").contains("Saved.")
}

test "the warning is withdrawn however quickly the name is changed back" {
  var screen = Screen.with_one_dipper()
  expect screen.press_and_count_down("v{clear}a\rwv\r").contains("Enter again")
  expect screen.press_and_count_down("b\x7f\r").contains("Enter again")
}

test "a save warns afresh if another copy has saved that pond since the warning" {
  var a = Screen.from_file(), b = Screen.from_file()
  a.change("Breakwater")
  expect a.press("v\r").contains("Breakwater is a built-in pond's name.")
  b.change("Breakwater")
  b.press_at("w", [(10, 10)])
  b.save_over()
  text = a.confirm()
  expect saved_ponds()[0].layout.at(Spot { x: 10, y: 10 }).floor == :wall
  expect text.contains("Another copy has just saved Breakwater.") and not text.contains(prompt)
  expect a.press("\r") == text

  b.open("Empty pond")
  expect b.press("v{clear}Tub\r").contains("Saved.")
  expect a.confirm().contains("Saved.")
  expect saved_ponds() == [built_in("Breakwater"), b.app.to_scene()]
}

table Name  | text: Str {
  demo      | "Two dippers"
  challenge | "The harbor"
  mine      | "Mine"
}

// Another copy saves under the name that it's given, or else under the one in the form.
type SaveStep =
  | enter
  | rename(Name)
  | reopen
  | another_copy_saves(Name?, has_hint: Bool)
  | another_copy_hands_in
  | file_is_deleted

type SaveSteps = List<SaveStep> where it.size <= 10

test "Enter saves exactly when it would replace nothing but what was warned of" (
  first: Name,
  steps: SaveSteps,
) {
  set_time_limit(120s)
  var screen = Screen.with_one_dipper(), name = first, is_warned = false
  var in_menu = Set.of([Name.demo, :challenge]), in_file = Set<Name>()
  var warned_of: Scene? = none
  screen.press("v{clear}{name.text}")
  for number, step in [SaveStep.enter] + steps + [:enter] {
    match step {
      :enter => {
        (menu, file) = (screen.app.menu.scenes, saved_ponds())
        mine = screen.app.to_scene()
        text = screen.press_and_count_down("\r")
        at_stake = copy file.first_where(pond => pond.name == name.text)
        is_news = at_stake is not none and at_stake != warned_of
        words = if is_warned {
          "Another copy has just saved {name.text}."
        } else {
          "{name.text} is"
        }

        is_warned = if is_warned { is_news } else { in_menu.has(name) or in_file.has(name) }
        warned_of = at_stake
        if is_warned {
          expect text.contains(words) and text.contains("Enter again")
          expect screen.app.menu.scenes == menu and saved_ponds() == file
        } else {
          expect screen.app.menu.scenes.has(mine) and saved_ponds().has(mine)
          in_file.add(name)
          in_menu.add_all(in_file)
          screen.press("wlv")
        }
      }
      :rename(other) => {
        screen.press("{clear}{other.text}")
        (name, is_warned) = (other, false)
      }
      :reopen => {
        screen.press("\x1b")
        screen.press("v")
        is_warned = false
      }
      :another_copy_hands_in => {
        _ = library.hand_in("ponds.json", entry_for(built_in("The harbor"), "{number}"), none)
      }
      :another_copy_saves(given, has_hint) => {
        (other, hint) = (given else name, if has_hint { "Look." } else { "" })
        theirs = Scene { name: other.text, hint, rhythm: 9, layout: Layout.new() }
        save_warned("ponds.json", theirs)
        in_file.add(other)
      }
      :file_is_deleted => {
        _ = Fs.files.swap_remove("ponds.json")
        in_file = Set()
      }
    }
  }
}

test "the warning says whether the entry was a pass, and names the student as last spelled" {
  scene = built_in("Breakwater")
  (earlier, words) = each(
    (entry_for(scene, "Ann", has_passed: true), "replace a pass by Ann."),
    (
      entry_for(Scene { ..scene, rhythm: 9 }, "Ann", true),
      "replace a pass by Ann, on other terms.",
    ),
    (entry_for(scene, "Ann", walls: 1), "replace Ann's entry, which hadn't passed."),
  )

  // This copy has never seen the entry.
  var screen = Screen.from_file()
  screen.open("Breakwater")
  _ = library.hand_in("ponds.json", earlier, none)
  expect screen.press("vANN\r").contains(words) and saved_entries() == [earlier]
  expect screen.confirm().contains("Handed in") and saved_entries() == [entry_for(scene, "ANN")]
}

test "the warning about an entry is withdrawn by an edit, by Esc, or if the entry changes" {
  var screen = Screen.from_file()
  screen.open("Breakwater")
  screen.hand_in("Ann")
  expect screen.press_and_count_down("wv\r").contains("Enter again")
  match each(0..3) {
    0 => screen.press("x\x7f")
    1 => {
      screen.press("\x1b")
      screen.press("v")
    }
    else => {
      pass = entry_for(built_in("Breakwater"), "Ann", has_passed: true)
      _ = library.hand_in("ponds.json", pass, saved_entries()[0])
    }
  }

  before = saved_entries()
  expect screen.press_and_count_down("\r").contains("Enter again") and saved_entries() == before
  expect screen.press("\r").contains("Handed in") and saved_entries()[0].pieces.piece_count() == 1
}

test "a double or held Enter doesn't replace a pass" {
  set_time_limit(120s)
  var screen = Screen.from_file()
  screen.pass_breakwater()
  screen.hand_in("Ann")
  file = Fs.files["ponds.json"]
  screen.open("Breakwater")
  warned = screen.press("pvAnn\r\r")
  expect result_rows() == ["Breakwater,Ann,Passed,15"]
  expect warned.contains("This would replace a pass by Ann.") and not warned.contains(prompt)
  for _ in 0..30 {
    screen.wait(100ms)
    expect screen.press("\r") == warned and Fs.files["ponds.json"] == file
  }

  screen.confirm()
  expect result_rows() == ["Breakwater,Ann,Not yet,0"]
}

test "a failure takes a warning's place, and the next Enter warns afresh" {
  set_time_limit(120s)
  (pond, failure, warning) = each(
    ("Empty pond", "Not saved: ", "Jo is already saved."),
    ("Breakwater", "Not handed in: ", "This would replace Jo's entry, which hadn't passed."),
  )

  var screen = Screen.from_file()
  screen.open(pond)
  screen.press("wv{clear}Jo\r")
  expect screen.press_and_count_down("xv\r").contains(prompt)
  file = Fs.files["ponds.json"]
  Fs.files["ponds.json"] = copy "milk".bytes
  failed = screen.press("\r")
  expect failed.contains("{failure}the file isn't a list of ponds") and not failed.contains(warning)
  expect not screen.press_and_count_down("").contains(prompt)

  Fs.files["ponds.json"] = file
  warned = screen.press("\r")
  expect warned.contains(warning) and not warned.contains(prompt) and Fs.files["ponds.json"] == file
  screen.confirm()
  expect saved_ponds().map(scene => scene.layout) + saved_entries().map(entry => entry.pieces)
    == [Layout.new()]
}
