import ./model
import ./parser

// In this order: the rows of t0, then the routes of t1, and then the rows of t2.
fn join_line<E>(announce: fn(Forecast) fails E, report: fn(Event)) -> Size {
  var rows = List<model.ModelRow>()
  for table, pairs in ["xa ya", "ab bc", "cp cq cr dp"] {
    for pair in pairs.words() {
      rows.push(model.ModelRow { table, cells: [pair[..1], pair[1..]], cost: none })
    }
  }

  stored = model.World { widths: [2, 2, 2], rows, patterns: [] }.stored()
  query = parser.parse("q(x, w) if t0(x, y) and t1+(y, z) and t2(z, w)", stored)
  join(stored.rows, query.patterns[0], [0, 1, 2], 2, announce, report).size
}

test "a join announces the work of each step" {
  var forecasts = List<(Size, F64, F64)>()
  expect join_line(
    forecast => forecasts.push((forecast.step, forecast.visits, forecast.arrivals)),
    _ => {},
  ) == 6

  // Two partial matches set out, and each search visits its start, two values and a further row.
  expect forecasts == [(0, 2.0, 2.0), (1, 2.0, 2.0), (1, 8.0, 4.0), (2, 6.0, 6.0)]
}

type Enough {}

test "a join can be stopped before it does a step's work" {
  stop_at = each(0..3)
  var last_step = -1
  expect join_line(
    forecast => {
      if forecast.step == stop_at { fail Enough {} }
    },
    event => {
      last_step = match event {
        :start(_) => last_step
        :extension(extension) => extension.step
        :crossing(crossing) => crossing.step
      }
    },
  ) fails Enough {}
  expect last_step == stop_at - 1
}
