// Lines, challenges and entries for the tests of other modules.
import ./attempt { Attempt }
import ./entry { Entry }
import ./gallery
import ./layout { Spot }
import ./library { Clash, Library }
import ./scene { Scene }
import ./stroke { Stroke }

pub fn line(x: Int, y: Int, to_x: Int, to_y: Int) -> List<Spot> {
  Stroke { shape: :line, from: Spot { x, y }, to: Spot { x: to_x, y: to_y } }.spots()
}

pub fn built_in(name: Str) -> Scene {
  gallery.scenes().first_where(scene => scene.name == name) else panic("it's built in")
}

pub fn attempt_at(scene: Scene) -> Attempt {
  Attempt.new(scene.terms() else panic("it's a challenge"))
}

// Returns an entry with so many walls along the top row. Its verdict is made up.
pub fn entry_for(scene: Scene, student: Str, has_passed: Bool = false, walls: Size = 0) -> Entry {
  var made = Entry.new(scene.name, copy student, attempt_at(scene), [])
  made.pieces.lay(:wall, List.filled_by(walls, i => Spot { x: 10 + i, y: 0 }))
  made.has_passed = has_passed
  made
}

// Saves the scene, as if warned of whichever pond has its name.
pub fn save_warned(file: Path, scene: Scene) -> ignorable Library {
  ponds = library.load(file).ponds
  clash = Clash { name: scene.name, pond: ponds.first_where(pond => pond.name == scene.name) }
  library.save(file, scene, clash)
}
