// A plan's conditions as a list of steps, so that a check can be followed up to one inner plan, and
// later taken on from there to the next.

import ./plan { Expr, Operand }

// Steps are numbered from the last, so a check only ever goes on to a lower number.
internal data Route {
  steps: List<Step> = [],
  first_step: Int = no_step,
  stops: Map<Int, Stop> = Map(),  // By inner plan. A check asks them in order, each at most once.
}

// A test has no `and` in it, so it `asks` every inner plan that it mentions.
internal data Step { test: Expr, asks: List<Int>, if_true: Int, if_false: Int }

// Where an inner plan is asked, and about what.
internal data Stop { step: Int, operands: List<Operand> }

// Where a check goes once it has nothing more to ask.
internal const no_step = -1

internal fn Route.of(conditions: [Expr]) -> Route {
  var route = Route {}
  route.first_step = route.add_all(conditions, no_step, no_step)
  route
}

// Each of these two returns the step to begin at.

fn Route.add_all(edit self, parts: [Expr], if_true: Int, if_false: Int) -> Int {
  var next = if_true
  for part in reverse parts { next = @add(part, next, if_false) }
  next
}

fn Route.add(edit self, expr: Expr, if_true: Int, if_false: Int) -> Int {
  match expr {
    :negation(part) => @add(part, if_false, if_true)
    :conjunction(parts) => @add_all(parts, if_true, if_false)
    else => {
      var asks = List<Int>()
      @add_stops(expr, edit asks)
      if asks.is_empty() and if_true == if_false { return if_true }
      @steps.push(Step { test: expr, asks, if_true, if_false })
      @steps.size - 1
    }
  }
}

fn Route.add_stops(edit self, test: Expr, edit asks: List<Int>) {
  match test {
    :ask(i, operands) => {
      @stops[i] = Stop { step: @steps.size, operands }
      asks.push(i)
    }
    :binary(_, left, right) => {
      @add_stops(left, edit asks)
      @add_stops(right, edit asks)
    }
    else => {}
  }
}
