import ./layout { Layout }

const lily = Spot { x: 1, y: 1 }
const blank = Form { name: "a", hint: "" }

test "a challenge's terms go through the form unchanged" (challenge: Challenge) {
  form = Form.new(Scene { name: "a", hint: "", rhythm: 20, layout: Layout.new(), challenge })
  expect form.challenge(challenge.lily) == challenge
}

test "the limit is typed in millimeters" {
  expect Form { ..blank, limit: " 1.5 " }.challenge(lily).goal.limit == 150
}

test "a number that's out of range or isn't whole is refused" {
  expect Form { ..blank, limit: each("", "0", "-1", "0.125") }.challenge(lily) fails Mistake.limit
  expect Form { ..blank, cycles: each("", "0", "2.5") }.challenge(lily) fails Mistake.cycles
  expect Form { ..blank, shelves: each("-1", "ten") }.challenge(lily) fails Mistake.kit
}
