import random

// Each node's parent and room, if it isn't a root.
data Plain { edges: List<(Size, i128)?> }

// Returns the nodes from this one to its root.
fn Plain.way_up(self, node: Size) -> List<Size> {
  var way: List<Size> = [node]
  while @edges[way[way.size - 1]] is some((parent, _)) { way.push(parent) }
  way
}

fn Plain.room(self, node: Size) -> i128 { (@edges[node] else panic("it isn't a root")).1 }

test "a forest acts as a plain list of edges does" {
  size = each(2, 8, 60)
  var rng = random.new(u64(each(0..20))), forest = Forest.new(size)
  var plain = Plain { edges: List.filled(size, none) }, longest = 0
  for _ in 0..3000 {
    node = rng.below(size)
    way = plain.way_up(node)
    root = way[way.size - 1]
    longest = max(longest, way.size)
    step = rng.below(8)
    if step == 0 {
      expect forest.root(node) == root
    } else if step == 1 and node != root {
      expect forest.cut(node) == plain.room(node)
      plain.edges[node] = none
    } else if step == 2 and node != root {
      edges = way[..way.size - 1]
      amount = edges.map(each => plain.room(each)).min() else panic("there's an edge")
      for at, each in edges { plain.edges[each] = (way[at + 1], plain.room(each) - amount) }
      full = forest.fill(node)
      expect edges.has(full) and plain.room(full) == 0 and forest.cut(full) == 0
      plain.edges[full] = none
    } else {
      (parent, room) = (rng.below(size), i128(rng.below(30)))
      if plain.way_up(parent).has(root) { continue }
      forest.link(root, parent, room)
      plain.edges[root] = (parent, room)
    }
  }

  expect longest > size / 4
}
