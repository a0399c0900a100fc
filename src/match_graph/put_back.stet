// Finds the removals that a plan can do without.
part of match_graph

// Given removals that cut every path, puts each row back in turn, and returns those that have to go
// after all.
pub fn MatchGraph.needed(self, removals: [RowId]) -> List<RowId> {
  var links_of = Map.of(removals, row => (row, List<Link>()))
  for link in @links {
    row = link.row() else continue
    if edit links_of.get(row) is some(own) { own.push(link) }
  }

  var search = Search {
    removed: Set.of(removals),
    forward: Sweep.new(self, :forward),
    backward: Sweep.new(self, :backward),
  }

  if not search.try_to_spread() { panic("the removals cut every path") }
  var needed = List<RowId>()
  for row in removals {
    if not search.try_to_restore(row, links_of[row]) { needed.push(row) }
  }

  needed
}

// What the source reaches without the removed rows, and what reaches the sink. They share no node.
type Search { removed: Set<RowId>, forward: Sweep, backward: Sweep }

// Puts a row back, unless that would complete a path.
fn Search.try_to_restore(edit self, row: RowId, its_links: [Link]) -> Bool {
  _ = @removed.swap_remove(row)
  for link in its_links {
    if @forward.is_reached[link.from] { @forward.reach(link.to, @backward) }
    if @backward.is_reached[link.to] { @backward.reach(link.from, @forward) }
  }

  if @try_to_spread() { return true }
  @removed.add(row)
  false
}

// Takes both sweeps as far as they go, or undoes them if they meet. What's undone may be done again
// for the next row, so they take turns: a node with very many links then holds up only one of them.
fn Search.try_to_spread(edit self) -> Bool {
  loop {
    have_met = @forward.has_met or @backward.has_met
    if have_met or (@forward.is_finished() and @backward.is_finished()) {
      @forward.settle(undo: have_met)
      @backward.settle(undo: have_met)
      return not have_met
    }

    @forward.follow_one_link(@removed, @backward)
    @backward.follow_one_link(@removed, @forward)
  }
}

// A breadth-first search from one end of the graph.
type Sweep {
  hops: List<List<Hop>>,
  is_reached: List<Bool>,
  fresh: List<Node> = [],  // The nodes that were reached since it last settled.
  nodes_done: Size = 0,    // How many of those have had all their hops followed.
  hops_done: Size = 0,     // How many hops of the next one have been followed.
  has_met: Bool = false,   // Whether it has come to a node that the other sweep had reached.
}

data Hop { row: RowId?, to: Node }

fn Sweep.new(graph: MatchGraph, direction: Direction) -> Sweep {
  var hops = List.filled(graph.node_count, List<Hop>())
  for link in graph.links {
    (from, to) = link.ends(direction)
    hops[from].push(Hop { row: link.row(), to })
  }

  Sweep {
    hops,
    is_reached: List.filled_by(graph.node_count, node => node == direction.start),
    fresh: [direction.start],
  }
}

fn Sweep.reach(edit self, node: Node, other: Sweep) {
  if @is_reached[node] { return }
  @is_reached[node] = true
  @fresh.push(node)
  if other.is_reached[node] { @has_met = true }
}

fn Sweep.is_finished(self) -> Bool { @nodes_done == @fresh.size }

fn Sweep.follow_one_link(edit self, removed: Set<RowId>, other: Sweep) {
  node = @fresh.get(@nodes_done) else return
  if @hops[node].get(@hops_done) is some(Hop { row, to }) {
    @hops_done += 1
    if not (row is some(id) and removed.has(id)) { @reach(to, other) }
  } else {
    @nodes_done += 1
    @hops_done = 0
  }
}

// Keeps the fresh nodes, or forgets that they were reached.
fn Sweep.settle(edit self, undo: Bool) {
  if undo {
    for node in @fresh { @is_reached[node] = false }
  }

  @fresh.clear()
  @nodes_done = 0
  @hops_done = 0
  @has_met = false
}
