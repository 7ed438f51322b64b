// The shapes of the poplars' crowns, in meters. They're grown once, when the page is built.
import math { pi }
import ./curves { blend, scatter, whole }
import ./shapes { Point, at }

// The sun is on the left, so each lighter layer of leaves is narrower and leans that way.
pub table Foliage | color: Int | lean: F64 | spread: F64 {
  shaded          | 0x2f5a3c   | 0.0       | 1.0
  middle          | 0x4f7d40   | -0.25     | 0.7
  sunlit          | 0x86a84a   | -0.58     | 0.36
}

pub data Crown { outline: List<Point>, leaves: List<Point> }

const variety = 7
const grown = Foliage.all.map(layer => List.filled_by(variety, tree => grow(tree, layer)))

pub fn of(tree: Int, layer: Foliage) -> read Crown { grown[Int(layer)][tree.floor_mod(variety)] }

fn grow(tree: Int, layer: Foliage) -> Crown {
  place = 3 * tree + Int(layer)
  left = List.filled_by(
    36,
    step => on_edge(layer, F64(step) / 36.0, -blend(0.8, 1.05, scatter(place, step))),
  )
  right = List.filled_by(36, step => {
    on_edge(layer, 1.0 - F64(step) / 36.0, blend(0.7, 1.1, scatter(place, step + 40)))
  })

  // Leaves grow from the outline itself, by turns on the left and the right, up from the foot.
  outline = left + right
  leaves = List.filled_by(56, leaf => {
    steps = 36.0 * (F64(leaf) + 2.0 * scatter(place, leaf + 80)) / 96.0
    on_outline(outline, if leaf % 2 == 0 { steps } else { F64(outline.size) - steps })
  })

  Crown { outline, leaves }
}

// The point that's this many corners round an outline.
fn on_outline(outline: [Point], steps: F64) -> Point {
  (from, to) = (outline[whole(steps)], outline[(whole(steps) + 1) % outline.size])
  share = steps - steps.floor()
  at(blend(from.x, to.x, share), blend(from.y, to.y, share))
}

// `up` runs from the crown's foot at 0 to its tip at 1, and `across` from -1 to 1.
fn on_edge(layer: Foliage, up: F64, across: F64) -> Point {
  girth = 1.05 * (pi * up.pow(0.55)).sin()
  at((girth * (layer.lean + across * layer.spread)).round_to(2), (1.8 + 10.4 * up).round_to(2))
}
