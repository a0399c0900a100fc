import ./match_graph { MatchGraph, sink, source }
import ./model

test "each node of a chain's graph has one place, whichever link leads to it" {
  set_time_limit(120s)
  has_routes = each(false, true)
  var finished = 0
  for seed in 0..2000 {
    world = model.random_world(u64(seed), has_routes)
    if not world.is_simple_chain() { continue }
    (stored, query) = world.loaded()
    graph = MatchGraph.of(stored.rows, query)
    line = Line.of(query.patterns[0]) else panic("it's a chain")
    var places = Map.of_pairs([(source, line.start())])
    for _ in graph.links {
      for link in graph.links {
        from = copy (places.get(link.from) else continue)
        to = line.after(from, link, stored.rows) else panic("the link can't be followed")
        expect places.get_or_insert(link.to, copy to) == to
      }
    }

    for node, place in places { expect line.is_finish(place) == (node == sink) }
    if places.has(sink) { finished += 1 }
  }

  expect finished > 200
}
