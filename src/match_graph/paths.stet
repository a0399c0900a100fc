// Finds shortest ways through the graph, and the rows of one match.
part of match_graph

// A link, by its position, and the way in which a search went along it.
pub data Move { link: Size, from: Node, to: Node }

// Returns every move that ends a shortest way to some node, nearest first.
pub fn MatchGraph.shortest_moves(self, direction: Direction) -> List<Move> {
  // The links to follow from each node, as a linked list.
  var first: List<Size?> = List.filled(@node_count, none)
  var next: List<Size?> = List.filled(@links.size, none)
  for at, link in reverse @links { next[at] = replace(edit first[link.ends(direction).0], at) }

  var distances: List<Size?> = List.filled(@node_count, none), moves = List<Move>()
  var queue = Deque<(Node, Size)>()
  distances[direction.start] = 0
  queue.push_back((direction.start, 0))
  while queue.pop_front() is some((from, distance)) {
    var cursor = first[from]
    while cursor is some(link) {
      (_, to) = @links[link].ends(direction)
      if distances[to] is none {
        distances[to] = distance + 1
        queue.push_back((to, distance + 1))
      }

      if distances[to] == distance + 1 { moves.push(Move { link, from, to }) }
      cursor = next[link]
    }
  }

  moves
}

// Returns the links of one match, or none at all if there's no match. Each of its routes is a
// shortest between its ends.
pub fn MatchGraph.first_path(self) -> List<Link> {
  choices = if @has_routes {
    @shortest_moves(:backward).reversed().map(move => @links[move.link])
  } else {
    copy @links
  }

  var node = source, path = List<Link>()
  for link in choices {
    if link.from == node {
      path.push(link)
      node = link.to
    }
  }

  path
}

// Returns the rows of one match, each once, or no rows if there's no match.
pub fn MatchGraph.first_match(self) -> List<RowId> {
  path = @first_path()
  by_atom = rows_by_atom(path)
  Set.of(path.chunks_by(link => link.atom).flat_map(links => copy by_atom[links[0].atom])).keys()
}

// Returns the rows that a path has for each atom. A route's go from its first end to its second.
pub fn rows_by_atom(path: [Link]) -> List<List<RowId>> {
  path.chunks_by(link => link.atom).sorted_by(links => links[0].atom).map(links => {
    rows = links.filter_map(link => link.row())
    if links[0].is_backward { rows.reversed() } else { rows }
  })
}
