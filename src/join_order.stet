// Joins a pattern's atoms in an order that's quick, by trying one order after another.
//
// An estimate can be wrong by any factor, so it only says what to try first. An order is given up
// before a step that would really take long, unless the others turn out to be no better.
import ./chain
import ./estimates
import ./join { Binding, Event, Forecast, are_all_matches }
import ./query { Pattern }
import ./tables { Row }

// An order to try, and the work that each of its steps is known to need at least.
data Trial { order: List<Size>, needs: List<F64> }

fn Trial.new(take order: List<Size>) -> Trial {
  Trial { needs: List.filled(order.size, 0.0), order }
}

// Work is counted in visits to a row. Making a partial match takes about 8 times as long as one.
fn work_of(forecast: Forecast) -> F64 { forecast.visits + 8.0 * forecast.arrivals }

// How a trial ended: with the join's result, or before the step that has this forecast.
type Outcome = joined(List<Binding>) | too_dear(Forecast)

// The work that all trials have done so far, and what a step may do however little that is.
type Budget { spent: F64 = 0.0, always_allowed: F64 }

// A step may always make a few partial matches for each row of the database.
fn Budget.new(row_count: Size) -> Budget {
  Budget { always_allowed: 100_000.0 + 32.0 * F64(row_count) }
}

// A step may also cost twice what has been spent so far, so that little is lost if there's no
// better order to find.
fn Budget.step_limit(self) -> F64 { max(@always_allowed, 2.0 * @spent) }

// Does what `join.join` does, in an order that's quick. It may start more than once.
pub fn join_quickly(rows: [Row], pattern: Pattern, kept: Size, report: fn(Event)) -> List<Binding> {
  claim are_all_matches(rows, pattern, result)

  // Along a chain, a row settles all the open variables, so it extends at most one partial match.
  // That keeps the work linear, and the exact method depends on it.
  if kept == 0 and chain.line_up(pattern) is some(line) {
    return join.join(rows, pattern, line, kept, _ => {}, report)
  }

  var trials: List<Trial> = [Trial.new(estimates.best_order(rows, pattern, kept))]
  var budget = Budget.new(rows.size)
  loop {
    invariant every trial in trials { pattern.is_order(trial.order) }

    budget.spent += 2.0 * F64(rows.size)  // for the indexes
    trial = most_promising(trials, budget)
    forecast = match take attempt(rows, pattern, kept, trial, edit budget, report) {
      :joined(bindings) => return bindings
      :too_dear(forecast) => forecast
    }

    // Ranking the other orders takes time, so it waits until the first has been given up.
    if trials.size == 1 {
      for other in estimates.ranked_orders(rows, pattern, kept) {
        if other != trial.order { trials.push(Trial.new(other)) }
      }
    }

    for edit other in trials {
      edit needed = other.needs[forecast.step]
      needed = max(needed, least_work(other.order, trial.order, forecast))
    }
  }
}

// Returns the first trial that isn't known to pass the limit, or else the one that needs least.
fn most_promising(trials: [Trial], budget: Budget) -> Trial {
  copy (trials.min_by(trial => max(trial.needs.sum(), budget.step_limit()))
    else panic("there's an order"))
}

// Joins in the trial's order, unless a step would pass the limit. A step may still do the work that
// it was already known to need, since the trial was chosen in spite of that.
fn attempt(
  rows: [Row],
  pattern: Pattern,
  kept: Size,
  trial: Trial,
  edit budget: Budget,
  report: fn(Event),
) -> Outcome {
  from rows, pattern, trial
  proved require pattern.is_order(trial.order)
  claim if result is :joined(bindings) { are_all_matches(rows, pattern, bindings) }

  bindings = join.join(rows, pattern, trial.order, kept, forecast => {
    if work_of(forecast) > max(trial.needs[forecast.step], budget.step_limit()) { fail forecast }
    budget.spent += work_of(forecast)
  }, report) catch forecast {
    return :too_dear(forecast)
  }

  :joined(bindings)
}

// What a forecast for the order `tried` says of this one. A step's visits depend only on which
// atoms come before it, but its arrivals depend on the next atom too.
fn least_work(order: [Size], tried: [Size], forecast: Forecast) -> F64 {
  if order == tried { return work_of(forecast) }
  step = forecast.step
  is_same_step = order[step] == tried[step] and Set.of(order[..step]) == Set.of(tried[..step])
  if is_same_step { forecast.visits } else { 0.0 }
}
