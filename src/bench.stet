// The tank that's on the screen, which is either free to change or bound by a challenge's rules.
import ./attempt { Attempt }
import ./layout { Layout, Piece, Spot }
import ./scene { Scene }
import ./tank { Tank }
import ./water { Water }

pub type Bench = free(Tank) | challenge(Attempt)

// Whether both are free, or both are attempts at the same challenge.
pub spec fn Bench.has_rules_of(self, other: Bench) -> Bool {
  match (self, other) {
    (:free(_), :free(_)) => true
    (:challenge(a), :challenge(b)) => a.terms == b.terms
    else => false
  }
}

// Whether this is the scene as it was saved, with still water and nothing earned.
pub spec fn Bench.is_start_of(self, scene: Scene) -> Bool {
  @tank() == Tank.new(scene.layout, scene.rhythm) and match self {
    :free(_) => scene.challenge is none
    :challenge(attempt) => {
      scene.challenge == attempt.terms.challenge
        and attempt.terms.setup == scene.layout
        and attempt.is_starting()
    }
  }
}

// Whether this is that bench with still water, and with any trial started again.
pub spec fn Bench.is_stilled_from(self, before: Bench) -> Bool {
  @has_rules_of(before)
    and @tank() == Tank { ..before.tank(), water: Water.still() }
    and if self is :challenge(attempt) { attempt.is_starting() } else { true }
}

pub fn Bench.new(scene: Scene) -> Bench {
  claim result.is_start_of(scene)

  if scene.terms() is some(terms) {
    :challenge(Attempt.new(terms))
  } else {
    :free(Tank.new(scene.layout, scene.rhythm))
  }
}

pub fn Bench.tank(self) -> read Tank {
  match self {
    :free(tank) => tank
    :challenge(attempt) => attempt.tank
  }
}

pub fn Bench.step(edit self) {
  claim @has_rules_of(old self) and @tank().follows((old self).tank())
  claim if old self is :challenge(before) and self is :challenge(after) { after.follows(before) }

  match edit self {
    :free(tank) => tank.step()
    :challenge(attempt) => attempt.step()
  }
}

// Returns those of the spots that a stroke wouldn't skip.
pub fn Bench.changeable(self, spots: [Spot]) -> List<Spot> {
  claim if self is :challenge(attempt) {
    every spot in result { attempt.terms.is_clear(spot) }
  }

  match self {
    :free(_) => copy spots
    :challenge(attempt) => attempt.clear_spots(spots)
  }
}

pub fn Bench.lay(edit self, piece: Piece, spots: [Spot]) {
  claim @has_rules_of(old self)
  claim @tank().water == (old self).tank().water and @tank().motor == (old self).tank().motor

  match edit self {
    :free(tank) => tank.layout.lay(piece, spots)
    :challenge(attempt) => attempt.lay(piece, spots)
  }
}

pub fn Bench.set_layout(edit self, take pond: Layout) {
  claim @has_rules_of(old self)
  claim if succeeds { @tank() == Tank { ..(old self).tank(), layout: old pond } }

  match edit self {
    :free(tank) => tank.layout = pond
    :challenge(attempt) => attempt.set_layout(pond)
  }
}

pub fn Bench.switch_motor(edit self) {
  claim @has_rules_of(old self)
  claim @tank().motor.is_running != (old self).tank().motor.is_running

  match edit self {
    :free(tank) => tank.motor.is_running = not tank.motor.is_running
    :challenge(attempt) => attempt.switch_motor()
  }
}

pub fn Bench.still_the_water(edit self) {
  claim @is_stilled_from(old self)

  match edit self {
    :free(tank) => tank.water = Water.still()
    :challenge(attempt) => attempt.still_the_water()
  }
}
