import ./model { World }
import ./parser

fn graph_of(world: World) -> MatchGraph {
  stored = world.stored()
  MatchGraph.of(stored.rows, parser.parse(world.source(), stored))
}

// Lists the rows of each path that starts with these links, in the order of their atoms.
fn MatchGraph.paths(self, start: [Link] = []) -> List<List<RowId>> {
  node = start.last()?.to else source
  if node == sink {
    return [start.sorted_by(link => link.atom).map(link => link.row)]
  }

  @links.filter(link => link.from == node).flat_map(link => @paths(start + [link]))
}

test "the paths are the matches, also once some rows are gone" {
  for seed in 0..1000 {
    world = model.random_world(u64(seed))
    matches = world.witnesses().map(witness => copy witness.rows).sorted()
    expect graph_of(world).paths().sorted() == matches

    rest = graph_of(world).keeping(row => row % 3 != 0)
    left = matches.filter(rows => rows.all(row => row % 3 != 0))
    expect rest.paths().sorted() == left
    expect Set.of(rest.links.map(link => link.row)) == Set.of(left.flat_map(rows => copy rows))
    expect left.is_empty() or left.any(rows => Set.of(rows) == Set.of(rest.first_match()))
  }
}

test "the needed rows clear the query, and none of them can be spared" {
  for seed in 0..500 {
    world = model.random_world(u64(seed))
    needed = graph_of(world).needed(List.filled_by(world.rows.size, row => Size(row)))
    expect world.answers_without(needed).is_empty()
    for spared in needed {
      expect not world.answers_without(needed.filter(row => row != spared)).is_empty()
    }
  }
}
