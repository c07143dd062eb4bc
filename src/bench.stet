// The tank that's on the screen, which is either free to change or bound by a challenge's rules.
import ./attempt { Attempt }
import ./layout { Piece, Spot }
import ./scene { Scene }
import ./tank { Tank }
import ./water { Water }

pub type Bench = free(Tank) | challenge(Attempt)

pub fn Bench.new(scene: Scene) -> Bench {
  if scene.challenge is some(challenge) {
    :challenge(Attempt.new(challenge, scene.layout, scene.rhythm))
  } else {
    :free(Tank.new(scene.layout, scene.rhythm))
  }
}

pub fn Bench.tank(self) -> read Tank {
  match self {
    :free(tank) => tank
    :challenge(attempt) => attempt.tank
  }
}

pub fn Bench.step(edit self) {
  match edit self {
    :free(tank) => tank.step()
    :challenge(attempt) => attempt.step()
  }
}

pub fn Bench.lay(edit self, piece: Piece, spots: [Spot]) {
  match edit self {
    :free(tank) => tank.layout.lay(piece, spots)
    :challenge(attempt) => attempt.lay(piece, spots)
  }
}

pub fn Bench.switch_motor(edit self) {
  match edit self {
    :free(tank) => tank.motor.is_running = not tank.motor.is_running
    :challenge(attempt) => attempt.switch_motor()
  }
}

pub fn Bench.still_the_water(edit self) {
  match edit self {
    :free(tank) => tank.water = Water.still()
    :challenge(attempt) => attempt.still_the_water()
  }
}
