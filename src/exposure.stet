// A long exposure of the pond, which shows how rough each place has been and not where each crest
// is. Older light fades, so the picture follows changes to the pond.
import ./layout
import ./water { Water }

const columns = layout.width * water.detail
const rows = layout.height * water.detail

// Each frame makes up this share of the picture, so it reaches back about a second and a half.
const newest_share = 1.0 / 30.0

// `energies` has the mean square of each cell's level.
pub type Exposure { energies: List<F64> } where energies.size == columns * rows

pub fn Exposure.blank() -> Exposure { Exposure { energies: List.filled(columns * rows, 0.0) } }

pub fn Exposure.add_frame(edit self, surface: Water) {
  for y in 0..rows {
    for x in 0..columns {
      level = F64(surface.cell_level(x, y))
      edit energy = @energies[y * columns + x]
      energy += (level * level - energy) * newest_share
    }
  }
}

// Returns the height of a steady ripple that would have left this cell as bright.
pub fn Exposure.roughness(self, x: Int, y: Int) -> Int {
  (2.0 * @energies[y * columns + x]).sqrt().round().to_int() else panic("it's a mean of levels")
}
