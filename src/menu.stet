// The ponds that can be opened, with each challenge's tick and entries.
import ./library { Library }
import ./markbook { Markbook }
import ./scene { Scene }

pub data Menu {
  // What it lists, and the position of the one that's selected.
  scenes: List<Scene>,
  chosen: Size = 0,
  // The names of the challenges that have been passed since the program started. Each has a tick,
  // which reads "passed ✓".
  passed: Set<Text> = Set(),
  // The entries, as they were when the file was last read.
  markbook: Markbook = Markbook.new([], []),
}

pub fn Menu.chosen_scene(self) -> read Scene { @scenes[@chosen] }

pub fn Menu.position_of(self, name: Str) -> Size? {
  @scenes.find_where(scene => scene.name == name)
}

// No tick is gained, and none moves to a challenge other than the one that earned it.
pub spec fn Menu.keeps_ticks_honest(self, before: Menu) -> Bool {
  (every name in @passed { before.passed.has(name) }) and every scene in @scenes {
    if @passed.has(scene.name) { before.scenes.has(scene) }
  }
}

// Adds the file's ponds to those that are listed, so one that has left the file stays.
pub fn Menu.bring_in(edit self, saved: Library) {
  claim @keeps_ticks_honest(old self)

  @drop_ticks_replaced_by(saved.ponds)
  for scene in saved.ponds { library.put(edit @scenes, scene) }
  @markbook = saved.markbook()
}

// Lists what it would if the program were started on `saved`, so a pond that has left the file
// goes, and any built-in one that it had replaced comes back.
pub fn Menu.reset_to(edit self, saved: Library) {
  claim @keeps_ticks_honest(old self) and @markbook.is_true_to(@scenes, saved.entries)

  (name, scenes) = (@chosen_scene().name, saved.menu())
  @drop_ticks_replaced_by(scenes)
  (@scenes, @markbook) = (scenes, saved.markbook())

  // The chosen pond itself may have left the file.
  @chosen = @position_of(name) else 0
}

// A tick is for the very challenge that earned it, which another copy of the program may replace.
fn Menu.drop_ticks_replaced_by(edit self, arriving: [Scene]) {
  claim @scenes == old @scenes and every name in @passed { (old @passed).has(name) }
  claim every scene in arriving { @scenes.has(scene) or not @passed.has(scene.name) }

  for scene in arriving {
    if not @scenes.has(scene) { _ = @passed.swap_remove(scene.name) }
  }
}
