// The ponds that come with the program.
import ./attempt { Challenge, Kit }
import ./layout { Layout, Piece, Spot }
import ./scene { Scene }
import ./stroke { Shape, Stroke }
import ./trial { Goal }

// The program starts with the first of these.
pub fn scenes() -> List<Scene> { demonstrations() + challenges() }

fn demonstrations() -> List<Scene> {
  [
    Scene {
      name: "Two dippers",
      hint: "Press e to see the calm bands, and + or - to move them. Press o for more.",
      rhythm: 20,
      layout: pond_of([dot(:dipper, 10, 14), dot(:dipper, 10, 26)]),
      corks: [at(36, 20), at(36, 11), at(30, 36)],
    },
    Scene {
      name: "A gap in a wall",
      hint: "Ripples fan out from a gap. Widen it with x, or quicken them with +.",
      rhythm: 18,
      layout: pond_of([bar, line(:wall, 18, 0, 18, 39), line(:nothing, 18, 18, 18, 22)]),
      corks: [at(40, 20), at(30, 5)],
    },
    Scene {
      name: "Two gaps",
      hint: "Each gap acts like a dipper. Close one with w, and watch the calm cork wake.",
      rhythm: 22,
      layout: pond_of([
        bar,
        line(:wall, 14, 0, 14, 39),
        line(:nothing, 14, 13, 14, 15),
        line(:nothing, 14, 25, 14, 27),
      ]),
      corks: [at(40, 20), at(40, 12)],
    },
    Scene {
      name: "A slanted shelf",
      hint: "Over the shallows the ripples slow down, crowd together and turn.",
      rhythm: 14,
      layout: pond_of([
        bar,
        shape(:wedge, :shallows, 44, 0, 14, 39),
        shape(:box, :shallows, 44, 0, 59, 39),
      ]),
      corks: [at(12, 12), at(46, 26)],
    },
    Scene {
      name: "A lens",
      hint: "An oval shelf holds back the middle of each ripple. Find the focus with e.",
      rhythm: 22,
      layout: pond_of([bar, shape(:oval, :shelf, 12, 6, 30, 34)]),
      corks: [at(39, 20), at(39, 12)],
    },
    Scene {
      name: "An echo",
      hint: "A dipper and its echo from the wall make bands, as two dippers would.",
      rhythm: 20,
      layout: pond_of([dot(:dipper, 36, 20), line(:wall, 46, 0, 46, 39)]),
      corks: [at(20, 20), at(53, 20)],
    },
    Scene {
      name: "Empty pond",
      hint: "Press d to place a dipper.",
      rhythm: 20,
      layout: Layout.new(),
    },
  ]
}

fn challenges() -> List<Scene> {
  [
    Scene {
      name: "Breakwater",
      hint: "Shelter the lily with a short wall. Ripples curl around both of its ends.",
      rhythm: 20,
      layout: pond_of([bar]),
      challenge: Challenge {
        lily: at(34, 20),
        goal: Goal { limit: 16, cycles: 8 },
        kit: Kit { walls: 16, shelves: 0, dippers: 0 },
      },
    },
    Scene {
      name: "Ripple against ripple",
      hint: "Cancel the ripples with a dipper of your own. Press d on it to make it lag.",
      rhythm: 16,
      layout: pond_of([dot(:dipper, 14, 12)]),
      challenge: Challenge {
        lily: at(38, 20),
        goal: Goal { limit: 5, cycles: 8 },
        kit: Kit { walls: 0, shelves: 0, dippers: 1 },
      },
    },
    Scene {
      name: "Move the calm band",
      hint: "Slow one dipper's ripples with shelves, until they arrive half a cycle late.",
      rhythm: 20,
      layout: pond_of([dot(:dipper, 10, 10), dot(:dipper, 10, 30)]),
      challenge: Challenge {
        lily: at(40, 20),
        goal: Goal { limit: 20, cycles: 10 },
        kit: Kit { walls: 0, shelves: 60, dippers: 0 },
      },
    },
    Scene {
      name: "Out of focus",
      hint: "The lens aims the ripples at the lily. Turn them aside with shelves alone.",
      rhythm: 22,
      layout: pond_of([bar, shape(:oval, :shelf, 12, 6, 30, 34)]),
      challenge: Challenge {
        lily: at(42, 20),
        goal: Goal { limit: 25, cycles: 10 },
        kit: Kit { walls: 0, shelves: 80, dippers: 0 },
      },
    },
    Scene {
      name: "The harbor",
      hint: "You can't close the harbor. But a ripple and its echo cancel in places.",
      rhythm: 15,
      layout: pond_of([
        bar,
        line(:wall, 30, 0, 30, 13),
        line(:wall, 30, 27, 30, 39),
        line(:wall, 52, 0, 52, 39),
      ]),
      challenge: Challenge {
        lily: at(46, 20),
        goal: Goal { limit: 23, cycles: 10 },
        kit: Kit { walls: 8, shelves: 0, dippers: 0 },
      },
    },
  ]
}

data Move { piece: Piece, stroke: Stroke }

// A bar down the left side, which sends straight ripples across the pond.
const bar = line(:bar, 1, 0, 1, 39)

fn at(x: Int, y: Int) -> Spot { Spot { x, y } }

fn shape(kind: Shape, piece: Piece, x: Int, y: Int, to_x: Int, to_y: Int) -> Move {
  Move { piece, stroke: Stroke { shape: kind, from: at(x, y), to: at(to_x, to_y) } }
}

fn line(piece: Piece, x: Int, y: Int, to_x: Int, to_y: Int) -> Move {
  shape(:line, piece, x, y, to_x, to_y)
}

fn dot(piece: Piece, x: Int, y: Int) -> Move { line(piece, x, y, x, y) }

fn pond_of(moves: [Move]) -> Layout {
  var pond = Layout.new()
  for move in moves { pond.lay(move.piece, move.stroke.spots()) }
  pond
}
