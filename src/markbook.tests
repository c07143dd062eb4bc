import ./gallery
import ./samples { built_in, entry_for }

fn printed(menu: [Scene], entries: [Entry]) -> List<Text> {
  Markbook.new(menu, entries).to_csv().lines()[1..].map(line => copy line)
}

test "a challenge's entries are in order of result, then pieces, then name in any case" {
  scene = built_in("Breakwater")
  slower = Scene { ..scene, rhythm: 9 }
  var entries: List<Entry> = [
    entry_for(slower, "Al", has_passed: true, walls: 1),
    entry_for(slower, "Zed"),
    entry_for(scene, "Cy", walls: 2),
    entry_for(scene, "bo", walls: 2),
    entry_for(scene, "Ann", walls: 2),
    entry_for(scene, "Di", has_passed: true, walls: 10),
    entry_for(scene, "Ed", has_passed: true, walls: 9),
  ]

  if each(false, true) { entries.reverse() }
  expect printed([scene], entries) == [
    "Breakwater,Ed,Passed,9",
    "Breakwater,Di,Passed,10",
    "Breakwater,Ann,Not yet,2",
    "Breakwater,bo,Not yet,2",
    "Breakwater,Cy,Not yet,2",
    "Breakwater,Zed,Other terms,0",
    "Breakwater,Al,Other terms,1",
  ]
}

test "challenges are in the menu's order, and those that have gone are last, by name" {
  names = ["Zoo", "A lens", "pier", "Pier", "Out of focus", "Ripple against ripple"]
  var entries = List<Entry>()
  for student in ["Bo", "Al"] {
    for name in names {
      entries.push(entry_for(Scene { ..built_in("Out of focus"), name }, student, has_passed: true))
    }
  }

  expect printed(gallery.scenes(), entries)
    == [
      ("Ripple against ripple", "Other terms"),
      ("Out of focus", "Passed"),
      ("A lens", "Other terms"),
      ("Pier", "Other terms"),
      ("pier", "Other terms"),
      ("Zoo", "Other terms"),
    ].flat_map(((name, outcome)) => ["{name},Al,{outcome},0", "{name},Bo,{outcome},0"])
}

fn entry_at(name: Str) -> Entry { entry_for(Scene { ..built_in("Breakwater"), name }, "Jo-Jo") }

const formula_signs: List<Text> = ["=", "+", "-", "@"]

test "any challenge's name reads back from the CSV, after a ' if it's like a formula" (rest: Text) {
  name = each([""] + formula_signs) + rest
  cell = if formula_signs.any(sign => name.starts_with(sign)) { "'{name}" } else { name }
  text = Markbook.new([], [entry_at(name)]).to_csv()
  expect csv.rows(text, ',')[1..] == [[cell, "Jo-Jo", "Other terms", "0"]]
}

test "the ' goes inside any quotes, and doesn't change the order" {
  names = ["A=1", `@"x"`, "=1+1", "-5", "+a, b", "(1)", "'=2"]
  expect printed([], names.map(name => entry_at(name)))
    == ["'=2", "(1)", `"'+a, b"`, "'-5", "'=1+1", `"'@""x"""`, "A=1"].map(
      cell => "{cell},Jo-Jo,Other terms,0"
    )
}
