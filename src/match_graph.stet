// All of a query's matches, as a graph. Each link stands for a row, or is a free way onto or off a
// route, and each path from the source to the sink is one match. So a query returns nothing once
// every path is cut.
import graph as directed
import ./join { Crossing }
import ./join_order
import ./query { Query }
import ./tables { Row, RowId }

pub type Node = Size
pub const source: Node = 0
pub const sink: Node = 1

pub data Link {
  from: Node,
  to: Node,
  kind: LinkKind,
  atom: Size,                 // The position, in its pattern, of the atom that the link belongs to.
  is_backward: Bool = false,  // Whether a path meets the rows of that atom's route in reverse.
}

// Only a route has links that aren't rows. Those are free, and can't be cut.
pub type LinkKind =
  | row(RowId)                 // an atom's row, or one step of a route
  | onto(value: Frozen<Text>)  // leads onto a route, at this value
  | onward                     // in a `+`, leads from arriving at a value to leaving it again
  | off                        // leads off a route

pub fn Link.row(self) -> RowId? {
  if @kind is :row(id) { id } else { none }
}

fn Link.passes(self, is_kept: fn(RowId) -> Bool) -> Bool {
  if @kind is :row(id) { is_kept(id) } else { true }
}

// The way that a search goes: along the links from the source, or against them from the sink.
pub table Direction | start: Node {
  forward           | source
  backward          | sink
}

// Returns its nodes in the order that a search in this direction comes to them.
pub fn Link.ends(self, direction: Direction) -> (Node, Node) {
  match direction {
    :forward => (@from, @to)
    :backward => (@to, @from)
  }
}

// Every link is on a path. Only routes can make cycles. Without them, the links into a node are
// listed before the links out of it.
pub type MatchGraph {
  pub readonly node_count: Size = 2,
  pub readonly links: List<Link> = [],
  pub readonly has_routes: Bool = false,
}

// A graph that's being built, and the nodes of one pattern's partial matches before each step. The
// earlier patterns have the first nodes and links.
type Builder {
  graph: MatchGraph,
  earlier_nodes: Size,
  earlier_links: Size,
  order: List<Size> = [],
  nodes: List<List<Node>> = [],
}

pub fn MatchGraph.of(rows: [Row], query: Query) -> MatchGraph {
  var graph = MatchGraph {}
  for pattern in query.patterns {
    var builder = Builder {
      earlier_nodes: graph.node_count,
      earlier_links: graph.links.size,
      graph,
    }

    _ = join_order.join_quickly(rows, pattern, 0, event => match event {
      :start(order) => builder.start(order)
      :extension(extension) => builder.add_row(extension)
      :crossing(crossing) => builder.add_route(crossing)
    })

    graph = builder.graph
  }

  graph.keeping(_ => true)
}

// Drops whatever was built in an order that was given up.
fn Builder.start(edit self, order: [Size]) {
  @graph.node_count = @earlier_nodes
  @graph.links.truncate(@earlier_links)
  @order = copy order
  @nodes = List.filled(order.size + 1, List<Node>())
  @nodes[0].push(source)
  @nodes[order.size].push(sink)
}

// Returns the first of some new nodes.
fn MatchGraph.add_nodes(edit self, count: Size) -> Node {
  @node_count += count
  @node_count - count
}

fn Builder.node_after(edit self, step: Size, number: Size) -> Node {
  if number == @nodes[step + 1].size { @nodes[step + 1].push(@graph.add_nodes(1)) }
  @nodes[step + 1][number]
}

fn Builder.add_row(edit self, extension: join.Extension) {
  join.Extension { step, from, row, to } = extension
  link = Link {
    from: @nodes[step][from],
    to: @node_after(step, to),
    kind: :row(row),
    atom: @order[step],
  }

  @graph.links.push(link)
}

// Each value on the way gets a node for arriving. In a `+` it gets another for leaving, so that a
// path has to take a row between its entry and its exit. Either way, each row is one link.
fn Builder.add_route(edit self, crossing: Crossing) {
  Crossing { step, roads, entries, exits, reached } = crossing
  var values = copy reached
  for entry in entries { values.add(entry.value) }
  arrivals = @graph.add_nodes(values.size)
  departures = if roads.atom.may_be_empty() { arrivals } else { @graph.add_nodes(values.size) }
  atom = @order[step]
  is_backward = roads.near == 1
  @graph.has_routes = true

  for entry in entries {
    (from, to) = (@nodes[step][entry.number], node_of(entry.value, values, departures))
    kind = LinkKind.onto(Frozen.of(Text(entry.value)))
    @graph.links.push(Link { from, to, kind, atom, is_backward })
  }

  for value in values {
    (arrival, departure) = (node_of(value, values, arrivals), node_of(value, values, departures))
    if arrival != departure {
      @graph.links.push(Link { from: arrival, to: departure, kind: :onward, atom, is_backward })
    }

    for row in roads.steps_from(value) {
      to = node_of(roads.after(row), values, arrivals)
      @graph.links.push(Link { from: departure, to, kind: :row(row), atom, is_backward })
    }
  }

  for exit in exits {
    (from, to) = (node_of(exit.value, values, arrivals), @node_after(step, exit.number))
    @graph.links.push(Link { from, to, kind: :off, atom, is_backward })
  }
}

fn node_of(value: Str, values: Set<Str>, first: Node) -> Node {
  first + (values.position(value) else panic("a search has every value that it comes to"))
}

// Returns the graph of the matches whose rows are all kept. Its nodes have new numbers.
pub fn MatchGraph.keeping(self, is_kept: fn(RowId) -> Bool) -> MatchGraph {
  is_reached = @reached(is_kept)
  var numbers: List<Node?> = List.filled(@node_count, none), node_count: Size = 2
  numbers[source] = source
  numbers[sink] = sink

  // The loop below finds what leads to the sink as it goes, but only if the links are in order.
  if @has_routes {
    for node, leads_on in @found(:backward, is_kept) {
      if leads_on and is_reached[node] and numbers[node] is none {
        numbers[node] = node_count
        node_count += 1
      }
    }
  }

  var links = List<Link>()
  for link in reverse @links {
    to = numbers[link.to] else continue
    if not is_reached[link.from] or not link.passes(is_kept) { continue }
    from = numbers[link.from] else node_count
    numbers[link.from] = from
    node_count = max(node_count, from + 1)
    links.push(Link { ..link, from, to })
  }

  links.reverse()
  MatchGraph { node_count, links, has_routes: @has_routes }
}

// Says, for each node, whether the kept rows lead to it from the source.
fn MatchGraph.reached(self, is_kept: fn(RowId) -> Bool) -> List<Bool> {
  if @has_routes { return @found(:forward, is_kept) }
  var is_reached = List.filled(@node_count, false)
  is_reached[source] = true
  for link in @links {
    if is_reached[link.from] and link.passes(is_kept) { is_reached[link.to] = true }
  }

  is_reached
}

// Says, for each node, whether a search in this direction comes to it by kept rows.
fn MatchGraph.found(self, direction: Direction, is_kept: fn(RowId) -> Bool) -> List<Bool> {
  var edges = List<(Int, Int)>()
  for link in @links {
    if link.passes(is_kept) { edges.push(link.ends(direction)) }
  }

  kept = directed.Graph.from_edges(@node_count, edges) else panic("a link joins two nodes")
  kept.reached([direction.start])  // allow(slow-guard): there is only one start to check
}

// A link, by its position, and the way in which a search went along it.
pub data Move { link: Size, from: Node, to: Node }

// Returns every move that ends a shortest way to some node, nearest first.
pub fn MatchGraph.shortest_moves(self, direction: Direction) -> List<Move> {
  // The links to follow from each node, as a linked list.
  var first: List<Size?> = List.filled(@node_count, none)
  var next: List<Size?> = List.filled(@links.size, none)
  for at, link in reverse @links { next[at] = replace(edit first[link.ends(direction).0], at) }

  var distances: List<Size?> = List.filled(@node_count, none), moves = List<Move>()
  var queue = Deque<(Node, Size)>()
  distances[direction.start] = 0
  queue.push_back((direction.start, 0))
  while queue.pop_front() is some((from, distance)) {
    var cursor = first[from]
    while cursor is some(link) {
      (_, to) = @links[link].ends(direction)
      if distances[to] is none {
        distances[to] = distance + 1
        queue.push_back((to, distance + 1))
      }

      if distances[to] == distance + 1 { moves.push(Move { link, from, to }) }
      cursor = next[link]
    }
  }

  moves
}

// Returns the links of one match, or none at all if there's no match. Each of its routes is a
// shortest between its ends.
pub fn MatchGraph.first_path(self) -> List<Link> {
  choices = if @has_routes {
    @shortest_moves(:backward).reversed().map(move => @links[move.link])
  } else {
    copy @links
  }

  var node = source, path = List<Link>()
  for link in choices {
    if link.from == node {
      path.push(link)
      node = link.to
    }
  }

  path
}

// Returns the rows of one match, each once, or no rows if there's no match.
pub fn MatchGraph.first_match(self) -> List<RowId> {
  path = @first_path()
  by_atom = rows_by_atom(path)
  Set.of(path.chunks_by(link => link.atom).flat_map(links => copy by_atom[links[0].atom])).keys()
}

// Returns the rows that a path has for each atom. A route's go from its first end to its second.
pub fn rows_by_atom(path: [Link]) -> List<List<RowId>> {
  path.chunks_by(link => link.atom).sorted_by(links => links[0].atom).map(links => {
    rows = links.filter_map(link => link.row())
    if links[0].is_backward { rows.reversed() } else { rows }
  })
}

// Given removals that cut every path, puts each row back in turn, and returns those that have to go
// after all.
pub fn MatchGraph.needed(self, removals: [RowId]) -> List<RowId> {
  var links_of = Map.of(removals, row => (row, List<Link>()))
  for link in @links {
    row = link.row() else continue
    if edit links_of.get(row) is some(own) { own.push(link) }
  }

  var search = Search {
    removed: Set.of(removals),
    forward: Sweep.new(self, :forward),
    backward: Sweep.new(self, :backward),
  }

  if not search.try_to_spread() { panic("the removals cut every path") }
  var needed = List<RowId>()
  for row in removals {
    if not search.try_to_restore(row, links_of[row]) { needed.push(row) }
  }

  needed
}

// What the source reaches without the removed rows, and what reaches the sink. They share no node.
type Search { removed: Set<RowId>, forward: Sweep, backward: Sweep }

// Puts a row back, unless that would complete a path.
fn Search.try_to_restore(edit self, row: RowId, its_links: [Link]) -> Bool {
  _ = @removed.swap_remove(row)
  for link in its_links {
    if @forward.is_reached[link.from] { @forward.reach(link.to, @backward) }
    if @backward.is_reached[link.to] { @backward.reach(link.from, @forward) }
  }

  if @try_to_spread() { return true }
  @removed.add(row)
  false
}

// Takes both sweeps as far as they go, or undoes them if they meet. What's undone may be done again
// for the next row, so they take turns: a node with very many links then holds up only one of them.
fn Search.try_to_spread(edit self) -> Bool {
  loop {
    have_met = @forward.has_met or @backward.has_met
    if have_met or (@forward.is_finished() and @backward.is_finished()) {
      @forward.settle(undo: have_met)
      @backward.settle(undo: have_met)
      return not have_met
    }

    @forward.follow_one_link(@removed, @backward)
    @backward.follow_one_link(@removed, @forward)
  }
}

// A breadth-first search from one end of the graph.
type Sweep {
  hops: List<List<Hop>>,
  is_reached: List<Bool>,
  fresh: List<Node> = [],  // The nodes that were reached since it last settled.
  nodes_done: Size = 0,    // How many of those have had all their hops followed.
  hops_done: Size = 0,     // How many hops of the next one have been followed.
  has_met: Bool = false,   // Whether it has come to a node that the other sweep had reached.
}

data Hop { row: RowId?, to: Node }

fn Sweep.new(graph: MatchGraph, direction: Direction) -> Sweep {
  var hops = List.filled(graph.node_count, List<Hop>())
  for link in graph.links {
    (from, to) = link.ends(direction)
    hops[from].push(Hop { row: link.row(), to })
  }

  Sweep {
    hops,
    is_reached: List.filled_by(graph.node_count, node => node == direction.start),
    fresh: [direction.start],
  }
}

fn Sweep.reach(edit self, node: Node, other: Sweep) {
  if @is_reached[node] { return }
  @is_reached[node] = true
  @fresh.push(node)
  if other.is_reached[node] { @has_met = true }
}

fn Sweep.is_finished(self) -> Bool { @nodes_done == @fresh.size }

fn Sweep.follow_one_link(edit self, removed: Set<RowId>, other: Sweep) {
  node = @fresh.get(@nodes_done) else return
  if @hops[node].get(@hops_done) is some(Hop { row, to }) {
    @hops_done += 1
    if not (row is some(id) and removed.has(id)) { @reach(to, other) }
  } else {
    @nodes_done += 1
    @hops_done = 0
  }
}

// Keeps the fresh nodes, or forgets that they were reached.
fn Sweep.settle(edit self, undo: Bool) {
  if undo {
    for node in @fresh { @is_reached[node] = false }
  }

  @fresh.clear()
  @nodes_done = 0
  @hops_done = 0
  @has_met = false
}
