// Why every plan pays for a flow. The nodes that a match can still reach include the source and not
// the sink, and only a removed row leads out of them.
part of lower_bound

// Whether the source is reached and the sink isn't, and only a removed row leads out of what is.
spec fn is_cut(
  rows: [Row],
  links: [Link],
  node_count: Int,
  removals: [RowId],
  is_reached: [Bool],
) -> Bool {
  are_removable(rows, removals)
    and is_reached.size == node_count
    and is_reached.get(source) == true
    and is_reached.get(sink) == false
    and every link in links { not escapes(link, removals, is_reached) }
}

spec fn escapes(link: Link, removals: [RowId], is_reached: [Bool]) -> Bool {
  is_reached.get(link.from) == true
    and is_reached.get(link.to) == false
    and not (link.kind is :row(id) and removals.has(id))
}

spec fn cuts_cost_at_least(rows: [Row], links: [Link], node_count: Int, bound: i128) -> Bool {
  every removals: List<RowId> {
    every is_reached: List<Bool> {
      if is_cut(rows, links, node_count, removals, is_reached) {
        total_cost(rows, removals) >= bound
      }
    }
  }
}

spec fn total_of(amounts: [Cost], ids: [RowId]) -> Int {
  claim result >= 0

  ids.sum(id => if id < amounts.size { Int(amounts[id]) } else { 0 })
}

// The total balance of the nodes that aren't reached.
spec fn stranded(balances: [i128], is_reached: [Bool]) -> Int {
  range_list(0, balances.size)
    .sum(node => if is_reached.get(node) == false { Int(balances[node]) } else { 0 })
}

proof fn sink_is_stranded(balances: [i128], is_reached: [Bool]) {
  require sink < balances.size, is_reached.get(source) == true, is_reached.get(sink) == false
  require every node, balance in balances { node == source or balance >= 0 }
  claim stranded(balances, is_reached) >= balances[sink]
}

// Whether each link leads from its first node's place to its second's.
spec fn are_linked(line: Line, rows: [Row], links: [Link], places: [Place]) -> Bool {
  every link in links {
    link.from < places.size
      and link.to < places.size
      and line.leads(rows, places[link.from], link.row(), places[link.to])
  }
}

proof fn plans_pay(line: Line, rows: [Row], links: [Link], places: [Place], bound: i128) {
  require places.size > sink,
    places.size <= 1 << 48,
    line.is_start(places[source]),
    line.is_finish(places[sink])
  require are_linked(line, rows, links, places), cuts_cost_at_least(rows, links, places.size, bound)
  claim costs_at_least(rows, line.pattern, bound)

  prove every removals: List<RowId> {
    if are_removable(rows, removals) and clears(rows, line.pattern, removals) {
      total_cost(rows, removals) >= bound
    }
  } by {
    place.start_is_reached(line, rows_left(rows, removals), places[source])
    only_source = places.map(_ => false).with_item_at(source, true)
    spread(line, rows, links, places, bound, removals, only_source, 0)
  }
}

// Adds one node at a time to those that are reached, until no link escapes.
proof fn spread(
  line: Line,
  rows: [Row],
  links: [Link],
  places: [Place],
  bound: i128,
  removals: [RowId],
  is_reached: [Bool],
  taken: Int,
) {
  require places.size > sink,
    line.is_finish(places[sink]),
    is_reached.size == places.size,
    is_reached[source]
  require are_linked(line, rows, links, places), cuts_cost_at_least(rows, links, places.size, bound)
  require are_removable(rows, removals), clears(rows, line.pattern, removals)
  require taken >= 0, taken + is_reached.count(each => not each) <= 1 << 48
  require every node, each in places {
    if is_reached[node] { line.reaches(rows_left(rows, removals), each, taken) }
  }

  claim total_cost(rows, removals) >= bound
  decreases is_reached.count(each => not each)

  if links.first_where(link => escapes(link, removals, is_reached)) is some(link) {
    spread(
      line,
      rows,
      links,
      places,
      bound,
      removals,
      is_reached.with_item_at(link.to, true),
      taken + 1,
    )
  } else if is_reached[sink] {
    // That can't be, since the removals leave no match.
    place.finish_is_a_match(line, rows_left(rows, removals), places[sink], taken)
  } else {
    // So the removals pay for the flow.
    prove is_cut(rows, links, places.size, removals, is_reached)
  }
}
