// The form for handing in, what it says afterward, and whose entry a name makes.
import system { FakeDisk }
import tasks
import ../layout { Spot }
import ../samples { built_in, entry_for, save_warned }
import ../scene { Scene }
import ./helpers {
  Screen, clear, dialog_lines, result_rows, saved_entries, status, uncounted, write_by_hand,
  write_first_lesson,
}

with Fs, Disk, FileInfo, FileControl = FakeDisk.new()

test "in the first lesson, three students hand in Breakwater" {
  set_time_limit(120s)
  var screen = Screen.from_file()
  screen.open("Breakwater")
  screen.lay_wall((31, 20), (34, 17))
  screen.lay_wall((31, 20), (34, 23))
  screen.wait_to_pass()
  expect screen.hand_in(" Ann ").contains("Passed!")

  screen.pass_breakwater()
  expect screen.press("v").contains("Your name") and screen.app.slip.name == ""
  for name in [" ", "=1", "abcdefghijklmnopqrstu"] {
    expect screen.press("{clear}{name}\r").contains("A name has 1 to 20 characters")
  }

  screen.press("\x1b")
  screen.hand_in("Bo")

  screen.open("Breakwater")
  screen.lay_wall((20, 0), (20, 4))
  screen.hand_in("Cy")

  played = Fs.files.swap_remove("ponds.json")
  write_first_lesson()
  expect played == Fs.files["ponds.json"]
}

test "an attempt carries on undisturbed, and its name is filled in once it's been handed in" {
  var screen = Screen.from_file()
  screen.open("Breakwater")
  screen.press("wlc")
  screen.wait(500ms)
  screen.press("vAnn\x1b")
  tank = copy screen.tank()
  expect screen.press("vBo\r").contains("Handed in as Bo.")
  expect screen.tank() == tank and saved_entries()[0].corks == [Spot { x: 31, y: 20 }]
  expect screen.press("v").contains("Bo") and screen.app.slip.name == "Bo"
}

test "an entry has the verdict of the moment that Enter is pressed" {
  var screen = Screen.with_challenge(limit: 100)
  screen.press("vAnn")
  screen.wait(4s)
  screen.press("\r")
  expect saved_entries()[0].has_passed
}

test "the form stays open and says why it didn't hand in" {
  var screen = Screen.from_file()
  screen.open("Breakwater")
  (room, is_damaged) = (Fs.free_bytes, each(false, true))
  if is_damaged { Fs.files["ponds.json"] = copy "milk".bytes } else { Fs.free_bytes = 0 }
  text = screen.press("vAnn\r")
  expect text.contains("Hand in your work") and text.contains("Not handed in: ")
  expect Fs.files.get("ponds.json") == if is_damaged { copy "milk".bytes } else { none }
  Fs.free_bytes = room
  _ = Fs.files.swap_remove("ponds.json")
  expect screen.press("\r").contains("Handed in as Ann.")
}

test "a failure goes at an edit of the name, and the name goes when the form is closed" {
  var screen = Screen.from_file()
  screen.open("Breakwater")
  failure = "A name has 1 to 20 characters"
  expect screen.press("v\r").contains(failure) and not screen.press("A").contains(failure)
  screen.press("\x1b")
  expect dialog_lines(screen.press("v")).has("Your name")
}

test "Enter clears the notice of a hand-in that counts" {
  var screen = Screen.from_file()
  screen.open("Breakwater")
  expect status(screen.hand_in("Ann")) == "Handed in as Ann."
  expect status(screen.press("\r")) == "30,20: deep water, 16 mm"
}

test "two copies that hand in at the same moment both get into the list" {
  set_time_limit(120s)
  var teacher = Screen.after_first_lesson()
  simulate(only: [], () => {
    _ = tasks.map(["Flo", "Gus"], name => {
      var screen = Screen.from_file()
      screen.open("Breakwater")
      screen.hand_in(name).size
    })
  })

  expect teacher.class_list("Breakwater")
    == ["Ann Passed 7", "Bo Passed 15", "Flo Not yet 0", "Gus Not yet 0", "Cy Not yet 5"]
}

test "a pass on terms that another copy has since changed is on other terms in both" {
  set_time_limit(120s)
  var first = Screen.after_first_lesson(), second = Screen.from_file()
  first.open("The harbor")
  first.lay_wall((49, 17), (49, 23))
  first.wait_to_pass()
  second.change("The harbor")
  second.save_over("\t\t{clear}0.1")
  first.hand_in("Ed", counts: false)
  first.wait(100ms)
  expect first.menu_line("The harbor") == "The harbor 0 of 1 passed challenge"
  expect first.class_list("The harbor") == ["Ed Other terms 7"]
  expect second.class_list("The harbor") == ["Ed Other terms 7"]
}

test "a student is told that a pass on old terms won't count, and can carry on from it" {
  set_time_limit(120s)
  var a = Screen.from_file(), b = Screen.from_file()
  b.change("Breakwater")
  b.save_over("\t\t{clear}0.20")
  a.pass_breakwater()
  expect a.press("").contains("±0.16 mm")
  expect status(a.press("vBo\r")) == uncounted and status(a.press("\r")) == uncounted
  expect result_rows() == ["Breakwater,Bo,Other terms,15"]
  expect status(a.press("l")) == "40,27: deep water, 16 mm"

  a.open_entry("Bo")
  a.wait_to_pass()
  a.press("v\r")
  expect status(a.confirm()) == "Handed in as Bo." and result_rows() == ["Breakwater,Bo,Passed,15"]
}

// What another copy leaves in the file under a challenge's name.
type Version = same | new_hint | new_limit | new_piece | no_lily | nothing

test "whatever becomes of a challenge, the status line agrees with the entry's result" {
  set_time_limit(120s)
  played = Scene { ..built_in("Breakwater"), name: each("Breakwater", "Mine"), rhythm: each(20, 9) }
  save_warned("ponds.json", played)
  var screen = Screen.from_file(), now = played
  screen.open(played.name)

  // The change may come as late as between a warning and its Enter.
  if each(false, true) { screen.press("vBo\rv\r") } else { screen.press("vBo") }
  screen.press_and_count_down("")
  version = each(Version.all)
  match version {
    :same | :nothing => {}
    :new_hint => now.hint = "Look."
    :new_limit => if edit now.challenge is some(challenge) { challenge.goal.limit += 1 }
    :new_piece => now.layout.lay(:wall, [Spot { x: 5, y: 5 }])
    :no_lily => now.challenge = none
  }

  ponds: List<Scene> = if version is :nothing { [] } else { [now] }
  write_by_hand(ponds, saved_entries())
  said = status(screen.press("\r"))
  expect said
    == if result_rows()[0].contains("Other terms") { uncounted } else { "Handed in as Bo." }
}

test "a Turkish name in capitals is the same student" {
  set_time_limit(120s)
  var screen = Screen.from_file()
  screen.open("Breakwater")
  screen.hand_in("Yılmaz")
  screen.pass_breakwater()
  expect screen.press("vYILMAZ\r")
    .contains("This would replace Yılmaz's entry, which hadn't passed.")
  screen.confirm()
  expect result_rows() == ["Breakwater,YILMAZ,Passed,15"]
}

test "the dot on an I or a second space doesn't make another student, but an accent does" {
  var screen = Screen.from_file()
  screen.open("Breakwater")
  (first, second) = each(("İpek", "ipek"), ("Ann Lee", "Ann  Lee"))
  for name in ["Inés", "Ines", first] { screen.hand_in(name) }
  expect screen.press("v{clear}{second}\r").contains("This would replace {first}'s entry")
}

test "an older file keeps both entries of one student, and a hand-in replaces just one" {
  entries = ["Ann Lee", "Ann  Lee"].map(name => entry_for(built_in("Breakwater"), name))
  write_by_hand([], entries)
  var screen = Screen.from_file()
  expect screen.menu_line("Breakwater").contains("0 of 2 passed")
  expect screen.class_list("Breakwater").size == 2
  screen.open("Breakwater")
  screen.press_at("w", [(20, 0)])
  expect screen.press("vANN  LEE\r").contains("replace Ann  Lee's entry")
  screen.confirm()
  expect result_rows() == ["Breakwater,Ann Lee,Not yet,0", "Breakwater,ANN  LEE,Not yet,1"]
  screen.press_at("w", [(20, 1)])
  expect screen.press("v{clear}Ann   Lee\r").contains("replace Ann Lee's entry")
  screen.confirm()
  expect result_rows() == ["Breakwater,ANN  LEE,Not yet,1", "Breakwater,Ann   Lee,Not yet,2"]
}

test "an older file's two entries for one student keep its order if they tie" {
  names = each(["Yılmaz", "YILMAZ"], ["YILMAZ", "Yılmaz"])
  write_by_hand([], names.map(name => entry_for(built_in("Breakwater"), name)))
  expect result_rows() == names.map(name => "Breakwater,{name},Not yet,0")
}
