// Joins a pattern's atoms in an order that's quick, by trying one order after another.
//
// An estimate can be wrong by any factor, so it only says what to try first. An order is given up
// before a step that would really take long, unless the others turn out to be no better.
import ./chain
import ./estimates
import ./join { Binding, Event, Forecast, are_all_matches }
import ./query { Pattern }
import ./tables { Row }

// An order to try, and the work that each of its steps is known to need at least.
data Trial { order: List<Size>, needs: List<F64> }

fn Trial.new(take order: List<Size>) -> Trial {
  Trial { needs: List.filled(order.size, 0.0), order }
}

// Work is counted in visits to a row. Making a partial match takes about 8 times as long as one.
fn work_of(forecast: Forecast) -> F64 { forecast.visits + 8.0 * forecast.arrivals }

// Does what `join.join` does, in an order that's quick. It may start more than once.
pub fn join_quickly(rows: [Row], pattern: Pattern, kept: Size, report: fn(Event)) -> List<Binding> {
  claim are_all_matches(rows, pattern, result)

  // Along a chain, a row settles all the open variables, so it extends at most one partial match.
  // That keeps the work linear, and the exact method depends on it.
  if kept == 0 and chain.line_up(pattern) is some(line) {
    return join.join(rows, pattern, line, kept, _ => {}, report)
  }

  // A step may always make a few partial matches for each row of the database. It may also cost
  // twice what has been spent so far, so that little is lost if there's no better order to find.
  allowed = 100_000.0 + 32.0 * F64(rows.size)
  var trials: List<Trial> = [Trial.new(estimates.best_order(rows, pattern, kept))], spent = 0.0
  loop {
    invariant every trial in trials { pattern.is_order(trial.order) }

    spent += 2.0 * F64(rows.size)  // for the indexes
    best = trials.find_min_by(trial => max(trial.needs.sum(), max(allowed, 2.0 * spent)))
    Trial { order, needs } = copy trials[best else panic("there's an order")]
    too_dear = {
      return join.join(rows, pattern, order, kept, forecast => {
        if work_of(forecast) > max(needs[forecast.step], max(allowed, 2.0 * spent)) {
          fail forecast
        }

        spent += work_of(forecast)
      }, report)
    } catch forecast {
      forecast
    }

    if trials.size == 1 {
      for other in estimates.ranked_orders(rows, pattern, kept) {
        if other != order { trials.push(Trial.new(other)) }
      }
    }

    for edit trial in trials {
      edit needed = trial.needs[too_dear.step]
      needed = max(needed, least_work(trial.order, order, too_dear))
    }
  }
}

// What a forecast for the order `tried` says of this one. A step's visits depend only on which
// atoms come before it, but its arrivals depend on the next atom too.
fn least_work(order: [Size], tried: [Size], forecast: Forecast) -> F64 {
  if order == tried { return work_of(forecast) }
  step = forecast.step
  is_same_step = order[step] == tried[step] and Set.of(order[..step]) == Set.of(tried[..step])
  if is_same_step { forecast.visits } else { 0.0 }
}
