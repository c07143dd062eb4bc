// Small line graphs, drawn with the two-by-four dots of Braille characters.

const blank = 0x2800
const dot_bits: [[u8; 2]; 4] = [[1, 8], [2, 16], [4, 32], [64, 128]]

// Returns the rows of a graph that spreads the values across its width. Its top is at `scale` and
// its bottom at `-scale`.
pub fn rows_of(values: [Int], scale: Int, columns: Size, rows: Size) -> List<Text> {
  require values.size > 0, scale > 0, rows > 0
  require values.all(value => value.abs() <= scale)

  var cells = List.filled(rows, List.filled(columns, u8(0)))
  heights = List.filled_by(columns * 2, x => {
    value = values[((x + 1) * values.size - 1) / (columns * 2)]
    (scale - value) * rows * 4 / (2 * scale + 1)
  })

  for x, y in heights {
    // A steep stretch is filled in, up to the dot before it.
    previous = heights[max(x - 1, 0)]
    for dot in min(y, previous + 1)..=max(y, previous - 1) {
      cells[dot / 4][x / 2] |= dot_bits[dot % 4][x % 2]
    }
  }

  cells.map(row => row.map(bits => braille(bits)).join(""))
}

fn braille(bits: u8) -> Text {
  "{Char.of(blank + u32(bits)) else panic("it's a Braille pattern")}"
}

expect rows_of([0, 0], 10, 2, 1) == ["⠒⠒"]
expect rows_of([-10, 10], 10, 2, 2) == ["\u{2800}⡏", "⣀⠇"]
