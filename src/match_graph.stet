// All of a query's matches, as a graph with no cycles. Each link stands for a row, and each path
// from the source to the sink is one match. So a query returns nothing once every path is cut.
import ./join
import ./join_order
import ./query { Query }
import ./tables { Row, RowId }

pub type Node = Size
pub const source: Node = 0
pub const sink: Node = 1

// `atom` is the position, in its pattern, of the atom that accepted the row.
pub data Link { from: Node, to: Node, row: RowId, atom: Size }

// Every link is on a path, and the links into a node are listed before the links out of it.
pub type MatchGraph { pub readonly node_count: Size, pub readonly links: List<Link> }

pub fn MatchGraph.of(rows: [Row], query: Query) -> MatchGraph {
  var links = List<Link>(), node_count: Size = 2
  for pattern in query.patterns {
    order = join_order.choose(rows, pattern, 0)

    // The partial matches before each step are numbered from that step's entry here.
    var first_nodes: List<Node> = [source]
    _ = join.join(
      rows,
      pattern,
      order,
      0,
      extension => {
        join.Extension { step, from, row, to } = extension
        if first_nodes.size == step + 1 { first_nodes.push(node_count) }
        target = if step == order.size - 1 { sink } else { first_nodes[step + 1] + to }
        node_count = max(node_count, target + 1)
        links.push(Link { from: first_nodes[step] + from, to: target, row, atom: order[step] })
      },
      _ => panic("a route can't be planned yet"),
    )
  }

  MatchGraph { node_count, links }.keeping(_ => true)
}

// Returns the graph of the matches whose rows are all kept. Its nodes have new numbers.
pub fn MatchGraph.keeping(self, is_kept: fn(RowId) -> Bool) -> MatchGraph {
  is_reached = @reached(is_kept)
  var numbers: List<Node?> = List.filled(@node_count, none), node_count: Size = 2
  numbers[source] = source
  numbers[sink] = sink
  var links = List<Link>()
  for link in reverse @links {
    to = numbers[link.to] else continue
    if not is_reached[link.from] or not is_kept(link.row) { continue }
    from = numbers[link.from] else node_count
    numbers[link.from] = from
    node_count = max(node_count, from + 1)
    links.push(Link { ..link, from, to })
  }

  links.reverse()
  MatchGraph { node_count, links }
}

// Says, for each node, whether the kept rows lead to it from the source.
fn MatchGraph.reached(self, is_kept: fn(RowId) -> Bool) -> List<Bool> {
  var is_reached = List.filled(@node_count, false)
  is_reached[source] = true
  for link in @links {
    if is_reached[link.from] and is_kept(link.row) { is_reached[link.to] = true }
  }

  is_reached
}

// Returns the rows of one match, or no rows if there's no match.
pub fn MatchGraph.first_match(self) -> List<RowId> {
  var node = source, found = List<RowId>()
  for link in @links {
    if link.from == node {
      found.push_unique(link.row)
      node = link.to
    }
  }

  found
}

// Returns the positions of the links that leave each node.
pub fn MatchGraph.exits(self) -> List<List<Size>> {
  var exits = List.filled(@node_count, List<Size>())
  for at, link in @links { exits[link.from].push(at) }
  exits
}

// Given removals that cut every path, puts each row back in turn, and returns those that have to go
// after all.
pub fn MatchGraph.needed(self, removals: [RowId]) -> List<RowId> {
  var links_of = Map.of(removals, row => (row, List<Link>()))
  for link in @links {
    if edit links_of.get(link.row) is some(own) { own.push(link) }
  }

  var search = Search {
    removed: Set.of(removals),
    forward: Sweep.new(self, source, link => (link.from, link.to)),
    backward: Sweep.new(self, sink, link => (link.to, link.from)),
  }

  if not search.try_to_spread() { panic("the removals cut every path") }
  var needed = List<RowId>()
  for row in removals {
    if not search.try_to_restore(row, links_of[row]) { needed.push(row) }
  }

  needed
}

// What the source reaches without the removed rows, and what reaches the sink. They share no node.
type Search { removed: Set<RowId>, forward: Sweep, backward: Sweep }

// Puts a row back, unless that would complete a path.
fn Search.try_to_restore(edit self, row: RowId, its_links: [Link]) -> Bool {
  _ = @removed.swap_remove(row)
  for link in its_links {
    if @forward.is_reached[link.from] { @forward.reach(link.to, @backward) }
    if @backward.is_reached[link.to] { @backward.reach(link.from, @forward) }
  }

  if @try_to_spread() { return true }
  @removed.add(row)
  false
}

// Takes both sweeps as far as they go, or undoes them if they meet. What's undone may be done again
// for the next row, so they take turns: a node with very many links then holds up only one of them.
fn Search.try_to_spread(edit self) -> Bool {
  loop {
    have_met = @forward.has_met or @backward.has_met
    if have_met or (@forward.is_finished() and @backward.is_finished()) {
      @forward.settle(undo: have_met)
      @backward.settle(undo: have_met)
      return not have_met
    }

    @forward.follow_one_link(@removed, @backward)
    @backward.follow_one_link(@removed, @forward)
  }
}

// A breadth-first search from one end of the graph.
type Sweep {
  hops: List<List<Hop>>,
  is_reached: List<Bool>,
  fresh: List<Node> = [],  // The nodes that were reached since it last settled.
  nodes_done: Size = 0,    // How many of those have had all their hops followed.
  hops_done: Size = 0,     // How many hops of the next one have been followed.
  has_met: Bool = false,   // Whether it has come to a node that the other sweep had reached.
}

data Hop { row: RowId, to: Node }

fn Sweep.new(graph: MatchGraph, start: Node, direction: fn(Link) -> (Node, Node)) -> Sweep {
  var hops = List.filled(graph.node_count, List<Hop>())
  for link in graph.links {
    (from, to) = direction(link)
    hops[from].push(Hop { row: link.row, to })
  }

  Sweep {
    hops,
    is_reached: List.filled_by(graph.node_count, node => node == start),
    fresh: [start],
  }
}

fn Sweep.reach(edit self, node: Node, other: Sweep) {
  if @is_reached[node] { return }
  @is_reached[node] = true
  @fresh.push(node)
  if other.is_reached[node] { @has_met = true }
}

fn Sweep.is_finished(self) -> Bool { @nodes_done == @fresh.size }

fn Sweep.follow_one_link(edit self, removed: Set<RowId>, other: Sweep) {
  node = @fresh.get(@nodes_done) else return
  if @hops[node].get(@hops_done) is some(Hop { row, to }) {
    @hops_done += 1
    if not removed.has(row) { @reach(to, other) }
  } else {
    @nodes_done += 1
    @hops_done = 0
  }
}

// Keeps the fresh nodes, or forgets that they were reached.
fn Sweep.settle(edit self, undo: Bool) {
  if undo {
    for node in @fresh { @is_reached[node] = false }
  }

  @fresh.clear()
  @nodes_done = 0
  @hops_done = 0
  @has_met = false
}
