// Builds a query's graph from what its joins report.
part of match_graph

// A graph that's being built, and the nodes of one pattern's partial matches before each step. The
// earlier patterns have the first nodes and links.
type Builder {
  graph: MatchGraph,
  earlier_nodes: Size,
  earlier_links: Size,
  order: List<Size> = [],
  nodes: List<List<Node>> = [],
}

pub fn MatchGraph.of(rows: [Row], query: Query) -> MatchGraph {
  var graph = MatchGraph {}
  for pattern in query.patterns {
    var builder = Builder {
      earlier_nodes: graph.node_count,
      earlier_links: graph.links.size,
      graph,
    }

    _ = join_order.join_quickly(rows, pattern, 0, event => match event {
      :start(order) => builder.start(order)
      :extension(extension) => builder.add_row(extension)
      :crossing(crossing) => builder.add_route(crossing)
    })

    graph = builder.graph
  }

  graph.keeping(_ => true)
}

// Drops whatever was built in an order that was given up.
fn Builder.start(edit self, order: [Size]) {
  @graph.node_count = @earlier_nodes
  @graph.links.truncate(@earlier_links)
  @order = copy order
  @nodes = List.filled(order.size + 1, List<Node>())
  @nodes[0].push(source)
  @nodes[order.size].push(sink)
}

// Returns the first of some new nodes.
fn MatchGraph.add_nodes(edit self, count: Size) -> Node {
  @node_count += count
  @node_count - count
}

fn Builder.node_after(edit self, step: Size, number: Size) -> Node {
  if number == @nodes[step + 1].size { @nodes[step + 1].push(@graph.add_nodes(1)) }
  @nodes[step + 1][number]
}

fn Builder.add_row(edit self, extension: join.Extension) {
  join.Extension { step, from, row, to } = extension
  link = Link {
    from: @nodes[step][from],
    to: @node_after(step, to),
    kind: :row(row),
    atom: @order[step],
  }

  @graph.links.push(link)
}

// Each value on the way gets a node for arriving. In a `+` it gets another for leaving, so that a
// path has to take a row between its entry and its exit. Either way, each row is one link.
fn Builder.add_route(edit self, crossing: Crossing) {
  Crossing { step, roads, entries, exits, reached } = crossing
  var values = copy reached
  for entry in entries { values.add(entry.value) }
  arrivals = @graph.add_nodes(values.size)
  departures = if roads.atom.may_be_empty() { arrivals } else { @graph.add_nodes(values.size) }
  atom = @order[step]
  is_backward = roads.near == 1
  @graph.has_routes = true

  for entry in entries {
    (from, to) = (@nodes[step][entry.number], node_of(entry.value, values, departures))
    kind = LinkKind.onto(Frozen.of(Text(entry.value)))
    @graph.links.push(Link { from, to, kind, atom, is_backward })
  }

  for value in values {
    (arrival, departure) = (node_of(value, values, arrivals), node_of(value, values, departures))
    if arrival != departure {
      @graph.links.push(Link { from: arrival, to: departure, kind: :onward, atom, is_backward })
    }

    for row in roads.steps_from(value) {
      to = node_of(roads.after(row), values, arrivals)
      @graph.links.push(Link { from: departure, to, kind: :row(row), atom, is_backward })
    }
  }

  for exit in exits {
    (from, to) = (node_of(exit.value, values, arrivals), @node_after(step, exit.number))
    @graph.links.push(Link { from, to, kind: :off, atom, is_backward })
  }
}

fn node_of(value: Str, values: Set<Str>, first: Node) -> Node {
  first + (values.position(value) else panic("a search has every value that it comes to"))
}
