// The exact method. In a simple chain's graph each row is one link, so with the costs as capacities
// a minimum cut is a cheapest plan. It's found by Dinic's algorithm for a maximum flow.
//
// graph.Network isn't used since its capacities have 32 bits, and a protected row's has to exceed
// all the costs together.
import ./forest { Forest }
import ./match_graph { Direction, MatchGraph, Node, sink, source }
import ./tables { Row, RowId }

// `flows` has what each link carries. As much reaches the sink as the removals cost, which shows
// that nothing is cheaper.
pub data Cut { removals: List<RowId>, flows: List<i128> }

// Each path has to have a removable row.
pub fn cheapest(rows: [Row], matches: MatchGraph) -> Cut {
  var network = Network.of(rows, matches)
  size = matches.node_count
  var chosen = Chosen { forest: Forest.new(size), arcs: List.filled(size, none) }
  loop {
    to_sink = network.levels(:backward)
    if to_sink[source] is none { break }
    network.fill_shortest_paths(to_sink, edit chosen)
  }

  levels = network.levels(:forward)
  crossing = matches.links.filter(link => levels[link.from] is not none and levels[link.to] is none)
  flows = List.filled_by(matches.links.size, link => network.arcs[opposite(2 * link)].room)
  Cut { removals: crossing.filter_map(link => link.row()), flows }
}

// Link n has the arcs 2n, which goes forward, and 2n + 1, whose room is the flow that can be
// undone.
type Network { arcs: List<Arc>, exits: List<List<Size>> }
data Arc { to: Node, room: i128 }

fn opposite(arc: Size) -> Size { arc ^ 1 }

fn Network.of(rows: [Row], matches: MatchGraph) -> Network {
  var arcs = List<Arc>(), exits = List.filled(matches.node_count, List<Size>())
  for link in matches.links {
    capacity = if link.kind is :row(row) and rows[row].mark is :removable(cost) {
      i128(cost)
    } else {
      unlimited
    }

    exits[link.from].push(arcs.size)
    arcs.push(Arc { to: link.to, room: capacity })
    exits[link.to].push(arcs.size)
    arcs.push(Arc { to: link.from, room: 0 })
  }

  Network { arcs, exits }
}

// More than any total of costs, since each is under 2^63, and a list has at most 2^48 items.
const unlimited: i128 = 1 << 120

// Returns each node's distance from the source, or to the sink, along arcs that have room.
fn Network.levels(self, direction: Direction) -> List<Size?> {
  var levels: List<Size?> = List.filled(@exits.size, none), queue = Deque<(Node, Size)>()
  levels[direction.start] = 0
  queue.push_back((direction.start, 0))
  while queue.pop_front() is some((node, level)) {
    for arc in @exits[node] {
      to = @arcs[arc].to
      followed = if direction is :forward { arc } else { opposite(arc) }
      if @arcs[followed].room > 0 and levels[to] is none {
        levels[to] = level + 1
        queue.push_back((to, level + 1))
      }
    }
  }

  levels
}

// The arc by which each node sends on its flow, for now. The forest knows its room meanwhile.
data Chosen { forest: Forest, arcs: List<Size?> }

// Sends flow until every path that descends one level at a time has a full arc. Very many paths may
// share one long stretch, so an arc stays chosen until it's of no more use, and no path is walked
// from end to end.
fn Network.fill_shortest_paths(edit self, take levels: List<Size?>, edit chosen: Chosen) {
  var tried = List.filled(@exits.size, 0), node = source
  while levels[source] is not none {
    if node == sink {
      @release(chosen.forest.fill(source), edit chosen)
      node = chosen.forest.root(source)
    } else if @exits[node].get(tried[node]) is some(arc) {
      tried[node] += 1
      Arc { to, room } = @arcs[arc]
      if room > 0 and levels[to].map(level => level + 1) == levels[node] {
        chosen.forest.link(node, to, room)
        chosen.arcs[node] = arc
        node = chosen.forest.root(to)
      }
    } else {
      levels[node] = none  // It's a dead end.
      for at in 0..@exits[node].size {
        arc = @exits[node][at]
        if chosen.arcs[@arcs[arc].to] == opposite(arc) { @release(@arcs[arc].to, edit chosen) }
      }

      node = chosen.forest.root(source)
    }
  }

  for each in 0..@exits.size {
    if chosen.arcs[each] is not none { @release(each, edit chosen) }
  }
}

// Takes a node's arc out of the forest, and records the flow that it has carried meanwhile.
fn Network.release(edit self, node: Node, edit chosen: Chosen) {
  arc = chosen.arcs[node].take() else panic("the node has an arc")
  amount = @arcs[arc].room - chosen.forest.cut(node)
  @arcs[arc].room -= amount
  @arcs[opposite(arc)].room += amount
}
