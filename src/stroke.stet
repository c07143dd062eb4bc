// The shapes in which pieces are laid, each stretched between two spots.
import ./layout { Spot }

pub type Shape = line | box | wedge | oval

pub fn Shape.next(self) -> Shape { Shape.all[(Int(self) + 1) % Shape.all.size] }

pub data Stroke { shape: Shape, from: Spot, to: Spot }

// Returns each spot that the stroke covers, once.
pub fn Stroke.spots(self) -> List<Spot> {
  if @shape is :line { return @line() }

  var spots = List<Spot>()
  for y in min(@from.y, @to.y)..=max(@from.y, @to.y) {
    for x in min(@from.x, @to.x)..=max(@from.x, @to.x) {
      if @fills((x - @from.x).abs(), (y - @from.y).abs()) { spots.push(Spot { x, y }) }
    }
  }

  spots
}

// Each tile meets the next by a side or a corner, so a wall that's laid in a line has no leak.
fn Stroke.line(self) -> List<Spot> {
  (right, down) = (@to.x - @from.x, @to.y - @from.y)
  length = max(right.abs(), down.abs())
  if length == 0 { return [@from] }
  List.filled_by(length + 1, done => Spot {
    x: @from.x + rounded_ratio(right * done, length),
    y: @from.y + rounded_ratio(down * done, length),
  })
}

fn rounded_ratio(top: Int, bottom: Int) -> Int { (2 * top + bottom).floor_div(2 * bottom) }

// Returns whether a solid shape covers the tile that's this far into its box.
fn Stroke.fills(self, across: Int, down: Int) -> Bool {
  (width, height) = ((@to.x - @from.x).abs(), (@to.y - @from.y).abs())
  match @shape {
    :line | :box => true
    :wedge => across * height <= down * width
    :oval => {
      (x, y) = ((2 * across - width) * (height + 1), (2 * down - height) * (width + 1))
      radius = (width + 1) * (height + 1)
      x * x + y * y <= radius * radius
    }
  }
}
