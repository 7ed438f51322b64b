// The shapes of the poplars' crowns, in meters. They're grown once, when the page is built.
import math { pi }
import ./curves { blend, scatter }
import ./shapes { Point, at }

// The sun is on the left, so each lighter layer of leaves is narrower and leans that way.
pub table Foliage | color: Int | lean: F64 | spread: F64 {
  shaded          | 0x2f5a3c   | 0.0       | 1.0
  middle          | 0x4f7d40   | -0.25     | 0.7
  sunlit          | 0x86a84a   | -0.58     | 0.36
}

pub data Crown { outline: List<Point>, leaves: List<Point> }

const variety = 7
const grown = Foliage.all.map(layer => List.filled_by(variety, tree => grow(tree, layer)))

pub fn of(tree: Int, layer: Foliage) -> read Crown { grown[Int(layer)][tree.floor_mod(variety)] }

fn grow(tree: Int, layer: Foliage) -> Crown {
  place = 3 * tree + Int(layer)
  left = List.filled_by(
    36,
    step => on_edge(layer, F64(step) / 36.0, -blend(0.8, 1.05, scatter(place, step))),
  )
  right = List.filled_by(36, step => {
    on_edge(layer, 1.0 - F64(step) / 36.0, blend(0.7, 1.1, scatter(place, step + 40)))
  })

  leaves = List.filled_by(56, leaf => {
    side = F64(leaf % 2 * 2 - 1)
    on_edge(layer, F64(leaf) / 96.0, side * blend(0.75, 1.2, scatter(place, leaf + 80)))
  })

  Crown { outline: left + right, leaves }
}

// `up` runs from the crown's foot at 0 to its tip at 1, and `across` from -1 to 1.
fn on_edge(layer: Foliage, up: F64, across: F64) -> Point {
  girth = 1.05 * (pi * up.pow(0.55)).sin()
  at((girth * (layer.lean + across * layer.spread)).round_to(2), (1.8 + 10.4 * up).round_to(2))
}
