// Paints the pond from above. Each character holds two pixels, one above the other, which makes
// them about square.
import colors { ColorSupport }
import extra/tui { Color, Frame, Style }
import ./layout { Dipper, Floor, Spot }
import ./water
import ./workspace { Workspace }

// The picture's size in pixels.
pub data Zoom { width: Int, height: Int } where width >= layout.width and height >= layout.height

// Returns the largest picture that fits in so many characters, or none if that would hide a tile.
pub fn Zoom.fitting(columns: Int, rows: Int) -> Zoom? {
  used_rows = min(rows, columns * layout.height / layout.width / 2)
  height = used_rows * 2
  width = height * layout.width / layout.height
  if width < layout.width or height < layout.height { return none }
  Zoom { width, height }
}

pub fn Zoom.rows(self) -> Int { @height / 2 }

fn Zoom.spot_at(self, x: Int, y: Int) -> Spot {
  Spot { x: x * layout.width / @width, y: y * layout.height / @height }
}

// Returns the column and row of the character that shows the tile's top left corner.
fn Zoom.character_at(self, spot: Spot) -> (Int, Int) {
  ((spot.x * @width).ceil_div(layout.width), (spot.y * @height).ceil_div(layout.height) / 2)
}

// How bright the water is, from the deepest trough to the highest crest. With only this many
// shades, calm water doesn't have to be sent to the terminal again in every frame.
const max_shade = 16
type Shade = Int where -max_shade <= it <= max_shade

type Pixel = water(Floor, Shade) | wall | dipper(Dipper) | selected | cursor

fn Pixel.is_shelf(self) -> Bool { self is :water(:shelf | :shallows, _) }

pub fn draw(edit frame: Frame, workspace: Workspace, zoom: Zoom, palette: ColorSupport) {
  selection = Set.of(workspace.selection())
  for row in 0..zoom.rows() {
    for x in 0..zoom.width {
      upper = pixel_at(workspace, selection, zoom, x, row * 2)
      lower = pixel_at(workspace, selection, zoom, x, row * 2 + 1)
      if palette is :ansi256 | :true_color {
        style = Style { color: color_of(upper, palette), background: color_of(lower, palette) }
        frame.put(x, row, "▀", style)
      } else {
        style = Style { underline: upper.is_shelf() or lower.is_shelf() }
        frame.put(x, row, plain_symbol(upper, lower), style)
      }
    }
  }

  for index, cork in workspace.corks {
    draw_float(
      edit frame,
      workspace,
      zoom,
      cork.spot,
      if index < 9 { "{index + 1}" } else { "o" },
      cork_color,
    )
  }

  if workspace.lily is some(lily) {
    draw_float(edit frame, workspace, zoom, lily.spot, "✿", lily_color)
  }
}

// A terminal with too few colors for shading gets symbols, and its shelves are underlined.
fn plain_symbol(upper: Pixel, lower: Pixel) -> Str {
  match (upper, lower) {
    (:cursor, _) | (_, :cursor) => "X"
    (:selected, _) | (_, :selected) => "+"
    (:dipper(:bar), _) | (_, :dipper(:bar)) => "|"
    (:dipper(_), _) | (_, :dipper(_)) => "@"
    (:wall, :wall) => "█"
    (:wall, _) => "▀"
    (_, :wall) => "▄"
    (:water(_, above), :water(_, below)) => {
      plain_shades[(above + below + 2 * max_shade) * plain_shades.size / (4 * max_shade + 1)]
    }
  }
}

const plain_shades = [" ", " ", ".", "·", ":", "░", "▒"]

const cursor_color = Color.rgb(255, 60, 200)
const lily_color = Color.rgb(110, 255, 110)
const cork_color = Color.rgb(240, 205, 140)
const ink = Color.rgb(0, 0, 0)

// Something that floats takes up a whole character, which has the cursor's color while it hides it.
// It's then reversed too, for a terminal that has no colors.
fn draw_float(
  edit frame: Frame,
  workspace: Workspace,
  zoom: Zoom,
  spot: Spot,
  symbol: Str,
  color: Color,
) {
  (x, row) = zoom.character_at(spot)
  style = if zoom.character_at(workspace.cursor) == (x, row) {
    Style { color: cursor_color, background: ink, bold: true, reverse: true }
  } else {
    Style { color: ink, background: color, bold: true }
  }

  frame.put(x, row, symbol, style)
}

fn pixel_at(workspace: Workspace, selection: Set<Spot>, zoom: Zoom, x: Int, y: Int) -> Pixel {
  spot = zoom.spot_at(x, y)
  tile = workspace.tank().layout.at(spot)
  if spot == workspace.cursor { return :cursor }
  if selection.has(spot) { return :selected }
  if tile.dipper is some(dipper) { return :dipper(dipper) }
  if tile.floor is :wall { return :wall }

  cell_x = x * layout.width * water.detail / zoom.width
  cell_y = y * layout.height * water.detail / zoom.height
  shade = if workspace.shows_exposure {
    exposed_shade(workspace.exposure.roughness(cell_x, cell_y))
  } else {
    shade_of(workspace.tank().water.cell_level(cell_x, cell_y))
  }

  :water(tile.floor, shade)
}

// The scale flattens toward its ends, so that faint ripples and tall ones can both be seen.
fn shade_of(level: Int) -> Shade {
  half_bright = water.per_millimeter * 4 / 10
  (max_shade + 1) * level / (level.abs() + half_bright)
}

// A long exposure uses the same shades, from the darkest for still water.
fn exposed_shade(roughness: Int) -> Shade {
  half_bright = water.per_millimeter * 3 / 10
  (2 * max_shade + 1) * roughness / (roughness + half_bright) - max_shade
}

fn color_of(pixel: Pixel, palette: ColorSupport) -> Color {
  match pixel {
    :water(floor, shade) if palette is :ansi256 => numbered_shade(floor, shade)
    :water(floor, shade) => shaded(hue_of(floor), shade)
    :wall => :rgb(185, 105, 65)
    :dipper(:point(lag)) => lag_colors[lag]
    :dipper(:bar) => lag_colors[0]
    :selected => :rgb(165, 85, 170)
    :cursor => cursor_color
  }
}

const lag_colors: [Color; 4] = [
  :rgb(255, 220, 0),
  :rgb(255, 145, 0),
  :rgb(255, 45, 45),
  :rgb(170, 90, 255),
]

type Rgb = (u8, u8, u8)

// Each floor has a hue of its own, so that a shelf shows through the ripples.
data Hue { trough: Rgb, still: Rgb, crest: Rgb }

table hue_of(floor: Floor) -> Hue {
  :deep or :wall => Hue { trough: (2, 10, 50), still: (25, 95, 180), crest: (215, 240, 255) }
  :shelf         => Hue { trough: (0, 45, 45), still: (15, 145, 140), crest: (190, 255, 230) }
  :shallows      => Hue { trough: (30, 50, 5), still: (120, 160, 70), crest: (250, 255, 175) }
}

// The nearest of 256 colors to each shade wanders from teal to purple, so these are picked by hand.
table numbered_ramp(floor: Floor) -> [u8; 11] {
  :deep or :wall => [16, 17, 17, 18, 19, 26, 33, 75, 117, 153, 195]
  :shelf         => [16, 23, 23, 29, 30, 37, 43, 80, 122, 159, 195]
  :shallows      => [16, 22, 22, 58, 64, 106, 148, 149, 192, 229, 230]
}

fn numbered_shade(floor: Floor, shade: Shade) -> Color {
  ramp = numbered_ramp(floor)
  :numbered(ramp[(shade + max_shade) * ramp.size / (2 * max_shade + 1)])
}

fn shaded(hue: Hue, shade: Shade) -> Color {
  mixed(hue.still, if shade < 0 { hue.trough } else { hue.crest }, shade.abs(), max_shade)
}

// Returns the color that's so many parts of the way from one to the other.
fn mixed(from: Rgb, to: Rgb, parts: Int, whole: Int) -> Color {
  :rgb(
    between(from.0, to.0, parts, whole),
    between(from.1, to.1, parts, whole),
    between(from.2, to.2, parts, whole),
  )
}

fn between(from: Int, to: Int, parts: Int, whole: Int) -> u8 {
  u8(from + (to - from) * parts / whole)
}

test Zoom.fitting {
  60, 20  => Zoom { width: 60, height: 40 }
  200, 40 => Zoom { width: 120, height: 80 }
  90, 100 => Zoom { width: 90, height: 60 }
  59, 100 => none
  100, 19 => none
}

test "every shade has a color, and a crest differs from a trough" (floor: Floor, shade: Shade) {
  palette = each(ColorSupport.ansi256, :true_color)
  is_same = color_of(:water(floor, shade), palette) == color_of(:water(floor, -shade), palette)
  expect shade.abs() < 2 or not is_same
}
