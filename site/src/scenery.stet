// Where the trees and the houses stand. Places and sizes are in cells.
import shading { Vec2, noise, random, vec2 }
import ./model/crossing { Crossing }
import ./model/grid
import ./model/valley

// `variety` is a random number from 0 to 1.
pub data Tree { at: Vec2, radius: F32, variety: F32 }
pub data House { at: Vec2, size: Vec2, angle: F32, variety: F32 }
pub data Scenery { trees: List<Tree>, houses: List<House> }

// No flood reaches ground that's this high.
const dry_height: F32 = 5.7

pub fn plant() -> Scenery {
  houses = Crossing.all.flat_map(hamlet)
  trees = List.filled_by(5200, k => Tree {
    at: vec2(random(k * 4) * F32(grid.columns), random(k * 4 + 1) * (F32(grid.rows) + 16) - 8),
    radius: 1 + random(k * 4 + 2).powi(2) * 1.3,
    variety: random(k * 4 + 3),
  })

  Scenery { trees: trees.filter(tree => can_grow(tree, houses)), houses }
}

// Trees grow in clumps on the meadows, and thinly among the fields. They keep clear of the roads.
fn can_grow(tree: Tree, houses: [House]) -> Bool {
  height = valley.height(tree.at)
  needed: F32 = if height > 6.3 { 0.8 } else if valley.island(tree.at) > 0.9 { 0 } else { 0.6 }
  noise(tree.at * 0.11 + vec2(7, 3)) > needed
    and (height > 2.4 or valley.island(tree.at) > 0.9)
    and (tree.at.x - F32(crossing.nearest(tree.at.x).column)).abs() > 5.5
    and houses.all(house => (house.at - tree.at).length() > 3.6)
}

// A few houses stand on each side of the road, wherever the ground is high enough.
fn hamlet(site: Crossing) -> List<House> {
  var houses = List<House>()
  for k in 0..90 {
    seed = Int(site) * 1000 + k * 4
    from_road = (4.2 + random(seed).powi(2) * 11) * (if k % 2 == 0 { 1 } else { -1 })
    at = vec2(F32(site.column) + from_road, random(seed + 1) * (F32(grid.rows) + 8) - 4)
    if valley.height(at) < dry_height or houses.any(house => (house.at - at).length() < 4.8) {
      continue
    }

    variety = random(seed + 2)
    angle = (if variety < 0.5 { F32(1.57) } else { F32(0) }) + (random(seed + 3) - 0.5) * 0.3
    houses.push(House { at, size: vec2(3 + variety, 2.2), angle, variety })
  }

  houses
}

test "every crossing has houses, and nothing stands in the channel" {
  Scenery { trees, houses } = plant()
  expect Crossing.all.all(site => houses.any(house => crossing.nearest(house.at.x) == site))
  expect trees.size > 300 and trees.all(tree => valley.height(tree.at) > 1.5)
}
