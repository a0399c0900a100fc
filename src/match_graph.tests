import ./crowds
import ./model { World }
import ./parser

fn graph_of(world: World) -> MatchGraph {
  (stored, query) = world.loaded()
  MatchGraph.of(stored.rows, query)
}

// Lists the rows of each path that starts with these links and has no cycle, in the order of their
// atoms.
fn MatchGraph.paths(self, start: [Link] = []) -> List<List<RowId>> {
  node = start.last()?.to else source
  if node == sink { return [rows_by_atom(start).join([])] }
  onward =
    @links.filter(link => link.from == node and not start.any(earlier => earlier.to == link.to))
  onward.flat_map(link => @paths(start + [link]))
}

fn MatchGraph.leads(self, start: Node, goal: Node) -> Bool {
  var reached = Set.of([start])
  while not reached.has(goal) {
    further = @links.filter(link => reached.has(link.from) and not reached.has(link.to))
    if further.is_empty() { return false }
    for link in further { reached.add(link.to) }
  }

  true
}

test "the paths are the matches, also once some rows are gone" {
  set_time_limit(120s)
  has_routes = each(false, true)
  for seed in 0..1000 {
    world = model.random_world(u64(seed), has_routes)
    matches = world.witnesses().map(witness => copy witness.rows).sorted()
    expect graph_of(world).paths().sorted() == matches

    rest = graph_of(world).keeping(row => row % 3 != 0)
    left = matches.filter(rows => rows.all(row => row % 3 != 0))
    expect rest.paths().sorted() == left
    expect rest.links.all(link => rest.leads(source, link.from) and rest.leads(link.to, sink))

    // The model leaves out the matches that go round a loop for nothing.
    expect has_routes
      or Set.of(rest.links.filter_map(link => link.row()))
        == Set.of(left.flat_map(rows => copy rows))
    expect left.is_empty() or left.any(rows => Set.of(rows) == Set.of(rest.first_match()))
  }
}

test "the needed rows clear the query, and none of them can be spared" {
  set_time_limit(120s)
  has_routes = each(false, true)
  for seed in 0..500 {
    world = model.random_world(u64(seed), has_routes)
    needed = graph_of(world).needed(List.filled_by(world.rows.size, row => Size(row)))
    expect world.answers_without(needed).is_empty()
    for spared in needed {
      expect not world.answers_without(needed.filter(row => row != spared)).is_empty()
    }
  }
}

test "finding the needed rows takes little work for each, however many share a value" {
  set_time_limit(120s)
  body = each("t0(x, y) and t1(y, z) and t2(z, _)", "t0(x, y) and t1(y, z) and t0(z, _)")
  stored = crowds.random_tables(u64(each(0..40)))
  graph = MatchGraph.of(stored.rows, parser.parse("q(x) if {body}", stored))
  ends = graph.links.filter(link => link.atom != 1).filter_map(link => link.row())
  needed = Set.of(crowds.within_limit(50ms, () => graph.needed(Set.of(ends).keys())))
  expect graph.keeping(row => not needed.has(row)).links.is_empty()
}
