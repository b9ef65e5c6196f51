// What a plan counts and finds in a store, worked out from scratch. This is only for proofs, and is
// what evaluation.stet's partial results have to agree with.

import ./plan { Expr, Operand, Plan, Subject }
import ./records { RecordId, Store }
import ./values { Value, id_in }

// All that the value of a plan's expression depends on.
internal spec data Scene<R: Owned + Copy> {
  plans: List<Plan<R>>,  // Those that it may ask.
  store: Store<R>,
  arguments: List<Value>,
  columns: List<Value>,
}

internal spec fn pick(operand: Operand, arguments: [Value], columns: [Value]) -> Value {
  match operand {
    :column(i) => columns.get(i) else :absent
    :argument(i) => arguments.get(i) else :absent
  }
}

internal spec fn Scene.pick_all(self, operands: [Operand]) -> [Value] {
  operands.map(operand => pick(operand, @arguments, @columns))
}

internal spec fn Scene.value(self, expr: Expr) -> Value {
  decreases (depth(@plans), size(expr), 0)

  match expr {
    :constant(value) => value
    :operand(operand) => pick(operand, @arguments, @columns)
    :negation(part) => :flag(@value(part) != :flag(true))
    :conjunction(parts) => :flag(@all_hold(parts))
    :binary(operator, left, right) => operator.outcome(@value(left), @value(right))
    :ask(i, operands) => {
      if 0 <= i < @plans.size { answer(@plans[i], @store, @pick_all(operands)) } else { :absent }
    }
  }
}

internal spec fn Scene.all_hold(self, parts: [Expr]) -> Bool {
  decreases (depth(@plans), total_size(parts), 1)

  every part in parts { @value(part) == :flag(true) }
}

// Whether working out the expression asks the inner plan `i` about the `given` arguments.
internal spec fn Scene.asks(self, expr: Expr, i: Int, given: [Value]) -> Bool {
  decreases (size(expr), 0)

  match expr {
    :constant(_) | :operand(_) => false
    :negation(part) => @asks(part, i, given)
    :conjunction(parts) => @any_asks(parts, i, given)
    :binary(_, left, right) => @asks(left, i, given) or @asks(right, i, given)
    :ask(asked, operands) => asked == i and given == @pick_all(operands)
  }
}

// The parts after one that's false aren't worked out.
internal spec fn Scene.any_asks(self, parts: [Expr], i: Int, given: [Value]) -> Bool {
  decreases (total_size(parts), 1)

  any k in 0..parts.size { @all_hold(parts[..k]) and @asks(parts[k], i, given) }
}

internal spec fn answer<R: Owned + Copy>(
  plan: Plan<R>,
  store: Store<R>,
  arguments: [Value],
) -> Value {
  decreases (
    depth(plan.inner),
    total_size(plan.conditions) + total_size(plan.filters),
    5 + candidates(plan, store).size,
  )

  plan.question.answer(count_among(plan, store, arguments, candidates(plan, store)))
}

internal spec fn count_among<R: Owned + Copy>(
  plan: Plan<R>,
  store: Store<R>,
  arguments: [Value],
  targets: [RecordId],
) -> Int {
  decreases (
    depth(plan.inner),
    total_size(plan.conditions) + total_size(plan.filters),
    4 + targets.size,
  )
  claim 0 <= result <= targets.size

  last = targets.last() else return 0
  count_among(plan, store, arguments, targets[..targets.size - 1])
    + Int(counts(plan, store, arguments, last))
}

internal spec fn counts<R: Owned + Copy>(
  plan: Plan<R>,
  store: Store<R>,
  arguments: [Value],
  target: RecordId,
) -> Bool {
  decreases (depth(plan.inner), total_size(plan.conditions) + total_size(plan.filters), 3)

  row(plan, store, target) is some(columns)
    and row_key(plan, columns) == tally_key(plan, arguments)
    and scene(plan, store, arguments, columns).all_hold(plan.conditions)
}

internal spec fn scene<R: Owned + Copy>(
  plan: Plan<R>,
  store: Store<R>,
  arguments: [Value],
  columns: [Value],
) -> Scene<R> {
  Scene { plans: plan.inner, store, arguments, columns }
}

// The outermost plan has a single row, with this name.
internal const no_record = RecordId { collection: "", id: "" }

internal spec fn candidates<R: Owned + Copy>(plan: Plan<R>, store: Store<R>) -> [RecordId] {
  if plan.collection is none { [no_record] } else { store.targets() }
}

// The fields that the plan reads of a record, if there is one and it passes the filters.
internal spec fn row<R: Owned + Copy>(
  plan: Plan<R>,
  store: Store<R>,
  target: RecordId,
) -> List<Value>? {
  decreases (depth(plan.inner), total_size(plan.conditions) + total_size(plan.filters), 2)

  if plan.collection is none {
    return if target == no_record { [] } else { none }
  }

  if plan.collection != target.collection { return none }
  record = try store.get(target)
  columns = plan.columns.map(field => field.value_in(target, record))
  if filtering<R>(columns).all_hold(plan.filters) { columns } else { none }
}

// A filter reads nothing but its record's columns.
internal spec fn filtering<R: Owned + Copy>(columns: [Value]) -> Scene<R> {
  Scene { plans: [], store: Store<R>.new(), arguments: [], columns }
}

internal spec fn row_key<R: Owned + Copy>(plan: Plan<R>, columns: [Value]) -> [Value] {
  plan.joins.map(join => columns.get(join.column) else :absent)
}

internal spec fn tally_key<R: Owned + Copy>(plan: Plan<R>, arguments: [Value]) -> [Value] {
  plan.joins.map(join => arguments.get(join.argument) else :absent)
}

// Whether a plan that's asked about these arguments finds the records in violation, by itself or
// through the plans that it goes on to ask.
internal spec fn finds<R: Owned + Copy>(
  plan: Plan<R>,
  store: Store<R>,
  arguments: [Value],
  records: [RecordId],
) -> Bool {
  decreases (depth(plan.inner), total_size(plan.conditions), 3)

  any target in candidates(plan, store) {
    row(plan, store, target) is some(columns)
      and row_key(plan, columns) == tally_key(plan, arguments)
      and finds_at(plan, store, arguments, columns, records)
  }
}

internal spec fn finds_at<R: Owned + Copy>(
  plan: Plan<R>,
  store: Store<R>,
  arguments: [Value],
  columns: [Value],
  records: [RecordId],
) -> Bool {
  decreases (depth(plan.inner), total_size(plan.conditions), 2)

  here = scene(plan, store, arguments, columns)
  (here.all_hold(plan.conditions) and named(plan.subjects, arguments, columns) == records)
    or here.any_leads_to(plan.conditions, records)
}

// Whether working out the expression asks a plan that finds the records in violation.
internal spec fn Scene.leads_to(self, expr: Expr, records: [RecordId]) -> Bool {
  decreases (depth(@plans), size(expr), 0)

  match expr {
    :constant(_) | :operand(_) => false
    :negation(part) => @leads_to(part, records)
    :conjunction(parts) => @any_leads_to(parts, records)
    :binary(_, left, right) => @leads_to(left, records) or @leads_to(right, records)
    :ask(i, operands) =>
      0 <= i < @plans.size and finds(@plans[i], @store, @pick_all(operands), records)
  }
}

internal spec fn Scene.any_leads_to(self, parts: [Expr], records: [RecordId]) -> Bool {
  decreases (depth(@plans), total_size(parts), 1)

  any k in 0..parts.size { @all_hold(parts[..k]) and @leads_to(parts[k], records) }
}

// The records that a match is a violation by, if it's one at all.
internal spec fn named(
  subjects: List<Subject>?,
  arguments: [Value],
  columns: [Value],
) -> List<RecordId>? {
  (try subjects).map(subject => record_named(subject, pick(subject.id, arguments, columns)))
}

internal spec fn record_named(subject: Subject, id: Value) -> RecordId {
  RecordId { collection: subject.collection, id: id_in(id) }
}

// These three say why the recursions above end.

internal spec fn depth<R: Owned + Copy>(plans: [Plan<R>]) -> Int {
  claim result >= 0
  claim every plan in plans { depth(plan.inner) < result }

  plans.sum(plan => 1 + depth(plan.inner))
}

internal spec fn size(expr: Expr) -> Int {
  claim result >= 1

  match expr {
    :constant(_) | :operand(_) | :ask(..) => 1
    :negation(part) => 1 + size(part)
    :conjunction(parts) => 1 + total_size(parts)
    :binary(_, left, right) => 1 + size(left) + size(right)
  }
}

internal spec fn total_size(parts: [Expr]) -> Int {
  claim result >= 0
  claim every part in parts { size(part) <= result }

  parts.sum(part => size(part))
}

// If every answer that an expression asks for is the same in another store, so is its value, and so
// is what it asks for.
internal proof fn same_answers<R: Owned + Copy>(before: Scene<R>, store: Store<R>, expr: Expr) {
  require every i in 0..before.plans.size {
    every given: List<Value> {
      if before.asks(expr, i, given) {
        answer(before.plans[i], before.store, given) == answer(before.plans[i], store, given)
      }
    }
  }

  decreases size(expr)
  claim agree(before, Scene { ..before, store }, expr)

  after = Scene { ..before, store }
  match expr {
    :negation(part) => same_answers(before, store, part)
    :conjunction(parts) => {
      prove every k in 0..parts.size {
        if before.all_hold(parts[..k]) { agree(before, after, parts[k]) }
      } by {
        same_answers(before, store, parts[k])
      }

      stop_together(before, after, parts, parts.size)
    }
    :binary(_, left, right) => {
      same_answers(before, store, left)
      same_answers(before, store, right)
    }
    else => {}
  }
}

internal spec fn agree<R: Owned + Copy>(a: Scene<R>, b: Scene<R>, expr: Expr) -> Bool {
  a.value(expr) == b.value(expr) and every i in 0..a.plans.size {
    every given: List<Value> { a.asks(expr, i, given) == b.asks(expr, i, given) }
  }
}

proof fn stop_together<R: Owned + Copy>(a: Scene<R>, b: Scene<R>, parts: [Expr], count: Int) {
  require 0 <= count <= parts.size
  require every k in 0..parts.size {
    if a.all_hold(parts[..k]) { a.value(parts[k]) == b.value(parts[k]) }
  }

  decreases count
  claim every k in 0..=count { a.all_hold(parts[..k]) == b.all_hold(parts[..k]) }

  if count > 0 { stop_together(a, b, parts, count - 1) }
}

internal proof fn leads_by_asking<R: Owned + Copy>(
  here: Scene<R>,
  expr: Expr,
  records: [RecordId],
) {
  decreases size(expr)
  claim here.leads_to(expr, records) == asks_one_that_finds(here, expr, records)

  match expr {
    :negation(part) => leads_by_asking(here, part, records)
    :conjunction(parts) => {
      prove every k in 0..parts.size {
        here.leads_to(parts[k], records) == asks_one_that_finds(here, parts[k], records)
      } by {
        leads_by_asking(here, parts[k], records)
      }
    }
    :binary(_, left, right) => {
      leads_by_asking(here, left, records)
      leads_by_asking(here, right, records)
    }
    :ask(i, operands) => prove here.asks(expr, i, here.pick_all(operands))
    else => {}
  }
}

internal spec fn asks_one_that_finds<R: Owned + Copy>(
  here: Scene<R>,
  expr: Expr,
  records: [RecordId],
) -> Bool {
  any i in 0..here.plans.size {
    any given: List<Value> {
      here.asks(expr, i, given) and finds(here.plans[i], here.store, given, records)
    }
  }
}
