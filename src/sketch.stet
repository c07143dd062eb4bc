// A layout is saved as rows of text, so that a teacher can read the file. Each tile is two
// characters: its floor's symbol, and then a space, | for a bar, or a dipper's lag.
part of layout

pub Layout is StandIn {
  fn stand_in(self) -> List<Text> {
    List.filled_by(height, y => List.filled_by(width, x => @at(Spot { x, y }).sketch()).join(""))
  }

  rejection = "must be 40 rows of 60 tiles"

  fn from_stand_in(take rows: List<Text>) -> Layout? {
    if rows.size != height or rows.any(row => row.size != 2 * width) { return none }
    var tiles = List<Tile>()
    for row in rows {
      for x in 0..width { tiles.push(try read_tile(row[2 * x], row[2 * x + 1])) }
    }

    Layout { tiles }
  }
}

fn Tile.sketch(self) -> Text {
  match @dipper {
    none => "{Char(@floor.symbol)} "
    some(:bar) => "{Char(@floor.symbol)}|"
    some(:point(lag)) => "{Char(@floor.symbol)}{lag}"
  }
}

fn read_tile(first: u8, second: u8) -> Tile? {
  floor = try Floor.all.first_where(each_floor => each_floor.symbol == first)
  if second == ' ' { return Tile { floor } }
  if floor is :wall { return none }
  if second == '|' { return Tile { floor, dipper: :bar } }
  Tile { floor, dipper: :point(try Lag.of(try second.to_digit(10))) }
}

test "every tile reads back" (tile: Tile) {
  text = tile.sketch()
  expect text.size == 2 and read_tile(text[0], text[1]) == tile
}

test read_tile {
  '#', '0' => none
  '.', '4' => none
  'x', ' ' => none
}
