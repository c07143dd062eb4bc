// Paints the pond from above. Each character holds two pixels, one above the other, which makes
// them about square.
import extra/tui { Color, Frame, Style }
import ./app { App }
import ./layout { Floor, Spot }

// The picture's size in pixels.
pub data Zoom { width: Int, height: Int } where width >= layout.width and height >= layout.height

// Returns the largest picture that fits in so many characters, or none if that would hide a tile.
pub fn Zoom.fitting(columns: Int, rows: Int) -> Zoom? {
  used_rows = min(rows, columns * layout.height / layout.width / 2)
  height = used_rows * 2
  width = height * layout.width / layout.height
  if width < layout.width or height < layout.height { return none }
  Zoom { width, height }
}

pub fn Zoom.rows(self) -> Int { @height / 2 }

fn Zoom.spot_at(self, x: Int, y: Int) -> Spot {
  Spot { x: x * layout.width / @width, y: y * layout.height / @height }
}

type Pixel = floor(Floor) | cursor

pub fn draw(edit frame: Frame, app: App, zoom: Zoom) {
  for row in 0..zoom.rows() {
    for x in 0..zoom.width {
      upper = pixel_at(app, zoom, x, row * 2)
      lower = pixel_at(app, zoom, x, row * 2 + 1)
      frame.put(x, row, "▀", Style { color: color_of(upper), background: color_of(lower) })
    }
  }
}

fn pixel_at(app: App, zoom: Zoom, x: Int, y: Int) -> Pixel {
  spot = zoom.spot_at(x, y)
  if spot == app.cursor { :cursor } else { :floor(app.layout.at(spot).floor) }
}

table color_of(pixel: Pixel) -> Color {
  :floor(:deep)     => :rgb(20, 80, 150)
  :floor(:shelf)    => :rgb(25, 120, 140)
  :floor(:shallows) => :rgb(80, 145, 110)
  :floor(:wall)     => :rgb(190, 110, 70)
  :cursor           => :rgb(255, 60, 200)
}

test Zoom.fitting {
  60, 20  => Zoom { width: 60, height: 40 }
  200, 40 => Zoom { width: 120, height: 80 }
  90, 100 => Zoom { width: 90, height: 60 }
  59, 100 => none
  100, 19 => none
}
