// Draws a stroke from the top left of the pond, with a slash after each row.
fn sketch(shape: Shape, x: Int, y: Int) -> Text {
  spots = Stroke { shape, from: Spot { x: 0, y: 0 }, to: Spot { x, y } }.spots()
  var text = ""
  for row in 0..=y {
    for column in 0..=x {
      text.add(if spots.has(Spot { x: column, y: row }) { "#" } else { "." })
    }

    text.add("/")
  }

  text
}

test sketch {
  :line, 4, 1  => "##.../..###/"
  :box, 2, 1   => "###/###/"
  :wedge, 2, 2 => "#../##./###/"
  :oval, 4, 4  => ".###./#####/#####/#####/.###./"
}

test "a line joins its ends with no break" (from: Spot, to: Spot) {
  spots = Stroke { shape: :line, from, to }.spots()
  expect spots.first() == from and spots.last() == to
  for i in 1..spots.size {
    expect max((spots[i].x - spots[i - 1].x).abs(), (spots[i].y - spots[i - 1].y).abs()) == 1
  }
}

test "every stroke covers something, and nothing twice" (stroke: Stroke) {
  spots = stroke.spots()
  expect spots.size > 0 and Set.of(spots).size == spots.size
}
