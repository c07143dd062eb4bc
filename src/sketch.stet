// A layout is saved as rows of text, so that a teacher can read the file. Each tile is two
// characters: its floor's symbol, and then a space, | for a bar, or a dipper's lag.
part of layout

pub Layout is StandIn {
  fn stand_in(self) -> List<Text> {
    claim is_sketch_of(result, self)

    List.filled_by(height, y => @sketch_row(y))
  }

  rejection = "must be 40 rows of 60 tiles"

  fn from_stand_in(take rows: List<Text>) -> Layout? {
    claim every pond: Layout {
      if is_sketch_of(rows, pond) { result == pond }
    }

    if rows.size != height or rows.any(row => row.size != 2 * width) { return none }
    var tiles = List<Tile>()
    for y, row in rows {
      invariant tiles.size == y * width

      for x in 0..width {
        invariant every pond: Layout {
          if is_sketch_of(rows, pond) {
            every i in 0..tiles.size { tiles[i] == pond.tiles[i] }
          }
        }

        tiles.push(try read_tile(row[2 * x], row[2 * x + 1]))
      }
    }

    Layout { tiles }
  }
}

// Every layout is read back from the rows that it's saved as.
pub proof fn a_layout_reads_back(pond: Layout) {
  claim Layout.from_stand_in(pond.stand_in()) == pond
}

spec fn is_sketch_of(rows: [Text], pond: Layout) -> Bool {
  rows.size == height and every y in 0..height { is_row_of(rows[y], pond, y) }
}

spec fn is_row_of(row: [u8], pond: Layout, y: Row) -> Bool {
  row.size == 2 * width and every x in 0..width {
    read_tile(row[2 * x], row[2 * x + 1]) == pond.at(Spot { x, y })
  }
}

fn Layout.sketch_row(self, y: Row) -> Text {
  claim is_row_of(result, self, y)

  pairs = List.filled_by(width, x => @at(Spot { x, y }).sketch())
  proof pairs_line_up(pairs)
  pairs.join("")
}

proof fn pairs_line_up(pairs: [[u8]]) {
  require every pair in pairs { pair.size == 2 }
  decreases pairs.size

  claim pairs.join("").size == 2 * pairs.size
  claim every i, pair in pairs {
    pairs.join("")[2 * i] == pair[0] and pairs.join("")[2 * i + 1] == pair[1]
  }

  if pairs.size > 0 { pairs_line_up(pairs[..pairs.size - 1]) }
}

fn Tile.sketch(self) -> Text {
  claim result.size == 2 and read_tile(result[0], result[1]) == self

  match @dipper {
    none => "{Char(@floor.symbol)} "
    some(:bar) => "{Char(@floor.symbol)}|"
    some(:point(lag)) => "{Char(@floor.symbol)}{lag}"
  }
}

fn read_tile(first: u8, second: u8) -> Tile? {
  floor = try Floor.all.first_where(each_floor => each_floor.symbol == first)
  if second == ' ' { return Tile { floor } }
  if floor is :wall { return none }
  if second == '|' { return Tile { floor, dipper: :bar } }
  Tile { floor, dipper: :point(try Lag.of(try second.to_digit(10))) }
}

test "every tile reads back" (tile: Tile) {
  text = tile.sketch()
  expect text.size == 2 and read_tile(text[0], text[1]) == tile
}

test read_tile {
  '#', '0' => none
  '.', '4' => none
  'x', ' ' => none
}
