// All of a query's matches, as a graph with no cycles. Each link stands for a row, and each path
// from the source to the sink is one match. So a query returns nothing once every path is cut.
import ./join
import ./join_order
import ./query { Query }
import ./tables { Row, RowId }

pub type Node = Size
pub const source: Node = 0
pub const sink: Node = 1

// `atom` is the position, in its pattern, of the atom that accepted the row.
pub data Link { from: Node, to: Node, row: RowId, atom: Size }

// Every link is on a path, and the links into a node are listed before the links out of it.
pub type MatchGraph { pub readonly node_count: Size, pub readonly links: List<Link> }

pub fn MatchGraph.of(rows: [Row], query: Query) -> MatchGraph {
  var links = List<Link>(), node_count: Size = 2
  for pattern in query.patterns {
    order = join_order.choose(rows, pattern, 0)

    // The partial matches before each step are numbered from that step's entry here.
    var first_nodes: List<Node> = [source]
    _ = join.join(rows, pattern, order, 0, extension => {
      join.Extension { step, from, row, to } = extension
      if first_nodes.size == step + 1 { first_nodes.push(node_count) }
      target = if step == order.size - 1 { sink } else { first_nodes[step + 1] + to }
      node_count = max(node_count, target + 1)
      links.push(Link { from: first_nodes[step] + from, to: target, row, atom: order[step] })
    })
  }

  MatchGraph { node_count, links }.keeping(_ => true)
}

// Returns the graph of the matches whose rows are all kept. Its nodes have new numbers.
pub fn MatchGraph.keeping(self, is_kept: fn(RowId) -> Bool) -> MatchGraph {
  is_reached = @reached(is_kept)
  var numbers: List<Node?> = List.filled(@node_count, none), node_count: Size = 2
  numbers[source] = source
  numbers[sink] = sink
  var links = List<Link>()
  for link in reverse @links {
    to = numbers[link.to] else continue
    if not is_reached[link.from] or not is_kept(link.row) { continue }
    from = numbers[link.from] else node_count
    numbers[link.from] = from
    node_count = max(node_count, from + 1)
    links.push(Link { ..link, from, to })
  }

  links.reverse()
  MatchGraph { node_count, links }
}

// Says, for each node, whether the kept rows lead to it from the source.
fn MatchGraph.reached(self, is_kept: fn(RowId) -> Bool) -> List<Bool> {
  var is_reached = List.filled(@node_count, false)
  is_reached[source] = true
  for link in @links {
    if is_reached[link.from] and is_kept(link.row) { is_reached[link.to] = true }
  }

  is_reached
}

// Returns the rows of one match, or no rows if there's no match.
pub fn MatchGraph.first_match(self) -> List<RowId> {
  var node = source, found = List<RowId>()
  for link in @links {
    if link.from == node {
      found.push_unique(link.row)
      node = link.to
    }
  }

  found
}

// Returns the positions of the links that leave each node.
pub fn MatchGraph.exits(self) -> List<List<Size>> {
  var exits = List.filled(@node_count, List<Size>())
  for at, link in @links { exits[link.from].push(at) }
  exits
}

// Given removals that cut every path, puts each row back in turn, and returns those that have to go
// after all.
pub fn MatchGraph.needed(self, removals: [RowId]) -> List<RowId> {
  var links_of = Map.of(removals, row => (row, List<Link>()))
  for link in @links {
    if edit links_of.get(link.row) is some(own) { own.push(link) }
  }

  removed = Set.of(removals)
  is_reached = @reached(row => not removed.has(row))
  var search = Search { links: @links, exits: @exits(), removed, is_reached }
  var needed = List<RowId>()
  for row in removals {
    if not search.try_to_restore(row, links_of[row]) { needed.push(row) }
  }

  needed
}

// How far the source reaches without the removed rows. The sink is never reached.
type Search { links: [Link], exits: List<List<Size>>, removed: Set<RowId>, is_reached: List<Bool> }

// Puts a row back, unless that would complete a path.
fn Search.try_to_restore(edit self, row: RowId, its_links: [Link]) -> Bool {
  _ = @removed.swap_remove(row)
  var visited = List<Node>()
  for link in its_links {
    if @is_reached[link.from] and @finds_sink(link.to, edit visited) {
      for node in visited { @is_reached[node] = false }
      @removed.add(row)
      return false
    }
  }

  true
}

// The recursion is only as deep as a pattern is long.
fn Search.finds_sink(edit self, node: Node, edit visited: List<Node>) -> Bool {
  if node == sink { return true }
  if @is_reached[node] { return false }
  @is_reached[node] = true
  visited.push(node)
  for exit in 0..@exits[node].size {
    Link { to, row, .. } = @links[@exits[node][exit]]
    if not @removed.has(row) and @finds_sink(to, edit visited) { return true }
  }

  false
}
