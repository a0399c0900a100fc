// Drops the links that are on no path, once some rows are gone.
part of match_graph

// Returns the graph of the matches whose rows are all kept. Its nodes have new numbers.
pub fn MatchGraph.keeping(self, is_kept: fn(RowId) -> Bool) -> MatchGraph {
  is_reached = @reached(is_kept)
  var numbers: List<Node?> = List.filled(@node_count, none), node_count: Size = 2
  numbers[source] = source
  numbers[sink] = sink

  // The loop below finds what leads to the sink as it goes, but only if the links are in order.
  if @has_routes {
    for node, leads_on in @found(:backward, is_kept) {
      if leads_on and is_reached[node] and numbers[node] is none {
        numbers[node] = node_count
        node_count += 1
      }
    }
  }

  var links = List<Link>()
  for link in reverse @links {
    to = numbers[link.to] else continue
    if not is_reached[link.from] or not link.passes(is_kept) { continue }
    from = numbers[link.from] else node_count
    numbers[link.from] = from
    node_count = max(node_count, from + 1)
    links.push(Link { ..link, from, to })
  }

  links.reverse()
  MatchGraph { node_count, links, has_routes: @has_routes }
}

// Says, for each node, whether the kept rows lead to it from the source.
fn MatchGraph.reached(self, is_kept: fn(RowId) -> Bool) -> List<Bool> {
  if @has_routes { return @found(:forward, is_kept) }
  var is_reached = List.filled(@node_count, false)
  is_reached[source] = true
  for link in @links {
    if is_reached[link.from] and link.passes(is_kept) { is_reached[link.to] = true }
  }

  is_reached
}

// Says, for each node, whether a search in this direction comes to it by kept rows.
fn MatchGraph.found(self, direction: Direction, is_kept: fn(RowId) -> Bool) -> List<Bool> {
  var edges = List<(Int, Int)>()
  for link in @links {
    if link.passes(is_kept) { edges.push(link.ends(direction)) }
  }

  kept = directed.Graph.from_edges(@node_count, edges) else panic("a link joins two nodes")
  kept.reached([direction.start])  // allow(slow-guard): there is only one start to check
}

fn Link.passes(self, is_kept: fn(RowId) -> Bool) -> Bool {
  if @kind is :row(id) { is_kept(id) } else { true }
}
