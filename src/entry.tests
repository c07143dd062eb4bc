import ./attempt { Kit }
import ./layout { Tile }
import ./samples { attempt_at, built_in, entry_for }

test "a name is trimmed, has 1 to 20 characters, and begins with a letter or a digit" {
  expect read_name(each(" Ann ", "\u{a0}Ann\t")) == "Ann"
  expect read_name(each("", "  ", "=1", "-a", "'Jo'", "a".repeat(21))) is none
}

test "a name may be in any script, and an accent isn't a character of its own" {
  name = each("9", `Li, "Jo"`, "Émile", "李", "٣", "a".repeat(20), "e\u{301}".repeat(20))
  expect read_name(" {name} ") == name
}

test "names that differ only in case are one student" {
  scene = built_in("Breakwater")
  made = entry_for(scene, "Zoë")
  expect made.shares_challenge_and_student(entry_for(scene, each("ZOË", "zoe\u{308}")))
  expect not made.shares_challenge_and_student(entry_for(scene, "Zoe"))
  expect not made.shares_challenge_and_student(entry_for(built_in("The harbor"), "Zoë"))
}

test "names that differ only in case have one slot in the file, for each challenge" {
  scene = built_in("Breakwater")
  slot = entry_for(scene, "Zoë").file_slot()
  expect entry_for(scene, each("ZOË", "zoe\u{308}")).file_slot() == slot
  expect entry_for(scene, "Zoe").file_slot() != slot
  expect entry_for(built_in("The harbor"), "Zoë").file_slot() != slot
}

test "an entry has the student's pieces and none of the teacher's" {
  var scene = built_in("The harbor")
  if edit scene.challenge is some(given) { given.kit = Kit { walls: 1, shelves: 1, dippers: 1 } }
  (wall, shelf) = (Spot { x: 5, y: 5 }, Spot { x: 6, y: 5 })
  var attempt = attempt_at(scene), expected = Layout.new()
  attempt.lay(:wall, [wall, Spot { x: 30, y: 0 }])
  attempt.lay(:shallows, [shelf])
  attempt.lay(:dipper, [shelf, shelf])
  expected.set(wall, Tile { floor: :wall })
  expected.set(shelf, Tile { floor: :shallows, dipper: :point(1) })

  made = Entry.new(scene.name, "Ann", attempt, [])
  expect made.pieces == expected and made.pieces.piece_count() == 3 and not made.has_passed
}

type Change = name | piece | rhythm | lily | limit | cycles | walls | shelves | dippers | no_lily

test "a change to any of the terms makes an entry's result Other terms" {
  var scene = built_in("Breakwater")
  var challenge = scene.challenge else panic("it's a challenge")
  made = entry_for(scene, "Ann", has_passed: each(false, true))
  change = each(Change.all)
  match change {
    :name => scene.name = "breakwater"
    :piece => scene.layout.lay(:shelf, [Spot { x: 59, y: 39 }])
    :rhythm => scene.rhythm += 1
    :lily => challenge.lily.x += 1
    :limit => challenge.goal.limit += 1
    :cycles => challenge.goal.cycles -= 1
    :walls => challenge.kit.walls += 1
    :shelves => challenge.kit.shelves += 1
    :dippers => challenge.kit.dippers += 1
    :no_lily => {}
  }

  scene.challenge = if change is :no_lily { none } else { challenge }
  expect made.outcome([scene]) == :other_terms
}

test "the hint and the corks aren't terms" {
  scene = built_in("Breakwater")
  menu = [built_in("The harbor"), Scene { ..scene, hint: "New", corks: [Spot { x: 5, y: 5 }] }]
  expect entry_for(scene, "Ann", has_passed: true).outcome(menu) == :passed
  expect entry_for(scene, "Ann", has_passed: false).outcome(menu) == :not_yet
}
