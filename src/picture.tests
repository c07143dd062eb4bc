import ./cork { Cork }
import ./layout { Layout, Piece }
import ./scene { Scene }

// Returns still, empty water, with the cursor in the top left corner.
fn empty_pond() -> Workspace {
  var workspace = Workspace.new(Scene { name: "Empty", hint: "", rhythm: 20, layout: Layout.new() })
  workspace.cursor = Spot { x: 0, y: 0 }
  workspace
}

// Returns each character's text and style as the terminal shows them, row by row.
fn seen(workspace: Workspace, zoom: Zoom, palette: ColorSupport) -> List<(Char, Style)> {
  var frame = Frame.new((zoom.width, zoom.rows())), characters = List<(Char, Style)>()
  draw(edit frame, workspace, zoom, palette)
  for row in frame.runs() {
    for run in row {
      colorless = Style { ..run.style, color: :usual, background: :usual }
      style = if palette is :no_color { colorless } else { run.style }
      for char in run.text.chars { characters.push((char, style)) }
    }
  }

  characters
}

const smallest = Zoom { width: 60, height: 40 }

test "without colors, a shelf on an odd row is underlined too" {
  var workspace = empty_pond()
  workspace.bench.lay(:shelf, [Spot { x: 30, y: 21 }])
  expect seen(workspace, smallest, :no_color)[10 * 60 + 30].1.underline
}

// The picture's height in characters. From 40 on, every tile has at least one to itself.
type Rows = Int where 20 <= it <= 45

fn zoom_with(rows: Rows) -> Zoom { Zoom.fitting(3 * rows, rows) else panic("the pond fits") }

// A terminal that's :plain has no styles to draw with.
type Palette = ColorSupport where it is not :plain

test "every piece can be seen, wherever it's laid and on whatever terminal" (
  spot: Spot,
  rows: Rows,
  palette: Palette,
) {
  var workspace = empty_pond()
  workspace.cursor = Spot { x: (spot.x + 30) % layout.width, y: spot.y }
  before = seen(workspace, zoom_with(rows), palette)
  workspace.bench.lay(each(:wall, :shelf, :shallows, :dipper, :bar), [spot])
  expect seen(workspace, zoom_with(rows), palette) != before
}

test "without colors, the cursor shows on a cork that it has just floated" {
  var workspace = empty_pond()
  _ = workspace.toggle_cork()
  on_the_cork = seen(workspace, smallest, :no_color)[0]
  workspace.move_cursor(5, 0)
  expect seen(workspace, smallest, :no_color)[0] != on_the_cork
}

test "the cursor can be seen, whatever is on its tile or beside it" (
  cursor: Spot,
  piece: Piece,
  rows: Rows,
  palette: Palette,
) {
  var workspace = empty_pond()
  workspace.bench.lay(piece, [cursor])
  afloat = Cork.new(cursor.moved(0, each(-1, 0, 1)))
  if each(true, false) { workspace.corks = [afloat] } else { workspace.lily = afloat }

  // Some character differs from how it looks with the cursor in either of two other places.
  views = [0, 20, 40].map(right => {
    workspace.cursor = Spot { x: (cursor.x + right) % layout.width, y: cursor.y }
    seen(workspace, zoom_with(rows), palette)
  })

  expect any i, here in views[0] { here != views[1][i] and here != views[2][i] }
}

test "no ripple is drawn outside the pen that it's in, at any size or in the long exposure" {
  var calm = empty_pond()
  calm.shows_exposure = each(false, true)
  calm.bench.lay(:wall, layout.all_spots()
    .filter(spot => { max((spot.x - 30).abs(), (spot.y - 20).abs()) == 5 }))

  calm.bench.lay(:dipper, [Spot { x: 30, y: 20 }])
  var stirred = copy calm
  for _ in 0..20 { stirred.advance_frame() }
  for rows in 20..=45 {
    zoom = zoom_with(rows)
    (before, after) = (seen(calm, zoom, :true_color), seen(stirred, zoom, :true_color))
    expect before != after
    for i, character in after {
      // These are the tiles that the character's left edge, top and middle are in.
      x = i % zoom.width * 60 / zoom.width
      (top, middle) = (i / zoom.width * 40 / rows, (2 * (i / zoom.width) + 1) * 20 / rows)
      is_in_pen = 25 < x < 35 and 15 < middle and top < 25
      expect is_in_pen or character == before[i]
    }
  }
}
