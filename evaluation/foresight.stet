// Drops the tallies that an edit makes needless, before they'd be brought up to date.
//
// Inner quantifiers are updated first, so their new rows would meet the tallies of outer records
// that the same edit changes or removes, or whose guards it lifts. That could take a check for each
// pair of changes. So the checks that are still to come are followed as far as each inner plan, to
// see what they'll ask of it. That only saves work: a tally that's dropped by mistake is counted
// again when it's asked for.

part of evaluation

// The lists of arguments for which a plan is going to be asked for a tally.
type Requests = Set<List<Value>>

// What one quantifier is going to check, once those inside it are up to date.
type Outlook {
  expected: Requests,  // These have no tally yet.
  leaving: Set<Id<Row>>,

  // This grows as each inner plan is updated. A Set keeps the order in which its keys were added,
  // so long as none is removed, and so the first `stale_followed` are those that are in `checks`.
  stale: Set<BranchId>,
  stale_followed: Int = 0,

  checks: List<ComingCheck> = [],
  has_new_checks: Bool = false,  // Whether those of new rows and new tallies are in `checks` yet.
}

type ComingCheck { arguments: List<Value>, columns: List<Value>, step: Int }

// The rows that are about to be removed or replaced.
fn Evaluation.leaving_rows(self, plan: Plan<R>, delta: Delta<R>) -> Set<Id<Row>> {
  var leaving = Set<Id<Row>>()
  for target in delta.touched {
    // A new record has no row to lose, so it needn't be read.
    if plan.collection != target.collection or @rows.find(target.id) is none { continue }
    if @row_change(plan, delta.store, target).leaving is some(gone) { leaving.add(gone) }
  }

  leaving
}

// The columns of the row that a record is about to be given, unless it has that row or gets none.
fn Evaluation.arriving_row(self, plan: Plan<R>, store: Store<R>, target: RecordId) -> List<Value>? {
  if plan.collection != target.collection { return none }

  var unused = Work {}
  @row_change(plan, store, target).arriving(plan, edit unused)
}

fn Evaluation.branches_of(self, rows: Set<Id<Row>>) -> Set<BranchId> {
  claim every branch: BranchId {
    if result.has(branch) { @branches.has(branch) }
  }

  var branches = Set<BranchId>()
  for each_row in rows {
    for tally in @groups.at(@rows.at(each_row).group).tallies {
      branch = BranchId { tally, row: each_row }
      if @branches.has(branch) { branches.add(branch) }
    }
  }

  branches
}

// Drops the tallies of the inner plan `i` that won't be read after the update, and returns the
// requests that it will need new ones for. The inner plans before that one are up to date.
//
// This only pays if some tally may lose its readers, and the update would otherwise work on it. Any
// other can wait for the sweep.
fn Evaluation.look_ahead(
  edit self,
  plan: Plan<R>,
  delta: Delta<R>,
  i: Int,
  edit outlook: Outlook,
  edit work: Work,
) -> Requests {
  proved require @is_ready_before(i, plan, delta.store)
  proved require @inner[i].is_current(plan.inner[i], delta.before)
  claim @is_ready_before(i, plan, delta.store), @inner[i].is_current(plan.inner[i], delta.before)
  claim identical(self, Evaluation { ..old self, inner: @inner })
  claim identical(outlook.stale, old outlook.stale)
  claim every j in 0..=i { @inner[j].has_lost_only(outlook.stale, old @inner[j]) }
  claim every j in i + 1..@inner.size { identical(@inner[j], old @inner[j]) }
  claim @has_reported(work, old self, old work)

  inner = plan.inner[i]
  if @may_lose_readers(plan, delta, i, outlook) and @inner[i].impact(inner, delta) is some(impact) {
    @add_coming_checks(plan, delta, edit outlook)
    var requests = @requests_for(plan, proof_only(delta.store), i, edit outlook.checks, edit work)
    @inner[i].stop_all(inner, delta.before, @readings_of(i, outlook.stale))
    @inner[i].drop_needless(inner, delta.before, requests, impact, edit work)
    requests.retain(arguments => @inner[i].tallies.find(arguments) is none)
    requests
  } else {
    Set()
  }
}

// Whether a tally of the inner plan `i` may lose its readers. One further in counts too, if a new
// check here may lead to it again, since it's only kept if that request is passed on.
inline fn Evaluation.may_lose_readers(
  self,
  plan: Plan<R>,
  delta: Delta<R>,
  i: Int,
  outlook: Outlook,
) -> Bool {
  if not outlook.stale.is_empty() or not @inner[i].unread.is_empty() { return true }
  not @branches.is_empty()
    and delta.reaches_inside(plan.inner[i])
    and (not outlook.expected.is_empty() or delta.touches(plan))
}

// What an update will cost a plan's tallies: how many of each group's rows are checked again as
// they leave. Only a plan that keeps no branches does that.
type Impact { losses: Map<Id<Group>, Int> = Map() }

// This is none if the update changes no row of this plan, and reaches none of the plans inside it.
fn Evaluation.impact(self, plan: Plan<R>, delta: Delta<R>) -> Impact? {
  leaving = @leaving_rows(plan, delta)
  is_reached = not leaving.is_empty()
    or delta.reaches_inside(plan)
    or delta.touched.any(target => @arriving_row(plan, delta.store, target) is not none)
  if not is_reached { return none }

  var impact = Impact {}
  if not keeps_branches(plan) {
    for gone in leaving { impact.losses.increment(@rows.at(gone).group) }
  }

  impact
}

// Adds the checks that have come into view since the last inner plan was looked at.
fn Evaluation.add_coming_checks(self, plan: Plan<R>, delta: Delta<R>, edit outlook: Outlook) {
  claim identical(outlook.stale, old outlook.stale)

  if not outlook.has_new_checks { @add_new_checks(plan, delta, edit outlook) }
  outlook.has_new_checks = true

  for at in outlook.stale_followed..outlook.stale.size {
    branch = outlook.stale.key_at(at)
    if outlook.leaving.has(branch.row) { continue }
    @add_check(@tallies.name_of(branch.tally), @rows.at(branch.row).values, edit outlook.checks)
  }

  outlook.stale_followed = outlook.stale.size
}

fn Evaluation.add_new_checks(self, plan: Plan<R>, delta: Delta<R>, edit outlook: Outlook) {
  var expected_by_key = Map<List<Value>, List<List<Value>>>()
  for arguments in outlook.expected {
    key = plan.key_for_arguments(arguments)
    expected_by_key.get_or_insert(key, []).push(arguments)
    for each_row in @groups.at(@groups.find(key) else continue).rows {
      if outlook.leaving.has(each_row) { continue }
      @add_check(arguments, @rows.at(each_row).values, edit outlook.checks)
    }
  }

  for target in delta.touched {
    columns = @arriving_row(plan, delta.store, target) else continue
    key = plan.key_for_columns(columns)
    if expected_by_key.get(key) is some(expected) {
      for arguments in expected { @add_check(arguments, columns, edit outlook.checks) }
    }

    for tally in @groups.at(@groups.find(key) else continue).tallies {
      @add_check(@tallies.name_of(tally), columns, edit outlook.checks)
    }
  }
}

// A check that asks nothing is left out, since there may be one for each pair of records.
fn Evaluation.add_check(
  self,
  arguments: [Value],
  columns: [Value],
  edit checks: List<ComingCheck>,
) {
  var step = @route.first_step
  while step != no_step and @route.steps[step].asks.is_empty() {
    step = @take_step(step, Inputs { arguments, columns }, [])
  }

  if step != no_step { checks.push(ComingCheck { arguments, columns, step }) }
}

// Takes each check on as far as the inner plan `i`, and returns what they ask of it.
fn Evaluation.requests_for(
  edit self,
  plan: Plan<R>,
  store: ProofOnly<Store<R>>,
  i: Int,
  edit checks: List<ComingCheck>,
  edit work: Work,
) -> Requests {
  proved require @is_ready_before(i, plan, store)
  claim @has_looked_ahead(i, plan, store, old self), @has_reported(work, old self, old work)

  stop = copy @route.stops[i]
  var requests = Requests()
  for edit check in checks {
    inputs = Inputs { arguments: check.arguments, columns: check.columns }
    while check.step > stop.step {
      invariant @has_reported(work, old self, old work)

      @count_ahead(plan, store, i, check.step, inputs, edit work)
      check.step = @take_step(check.step, inputs, plan.inner)
    }

    if check.step == stop.step { requests.add(inputs.get_all(stop.operands)) }
  }

  requests
}

// Counts the tallies that a step is going to read, if they aren't there yet.
fn Evaluation.count_ahead(
  edit self,
  plan: Plan<R>,
  store: ProofOnly<Store<R>>,
  ready: Int,
  step: Int,
  inputs: Inputs,
  edit work: Work,
) {
  proved require @is_ready_before(ready, plan, store)
  claim @has_looked_ahead(ready, plan, store, old self), @has_reported(work, old self, old work)

  for j in copy @route.steps[step].asks {
    if not 0 <= j < ready { panic("a check asks the inner plans in order") }
    arguments = inputs.get_all(@route.stops[j].operands)
    @inner[j].count_unread(plan.inner[j], store, arguments, edit work)
  }
}

fn Evaluation.count_unread(
  edit self,
  plan: Plan<R>,
  store: ProofOnly<Store<R>>,
  arguments: List<Value>,
  edit work: Work,
) {
  proved require @is_current(plan, store)
  claim @is_current(plan, store), @has_same_readers(old self)
  claim @has_reported(work, old self, old work)

  if @tallies.find(arguments) is not none { return }
  tally = @ask(plan, arguments, Asker { branch: nobody, store }, edit work)
  @remove_reader(plan, store, tally, nobody)
}

// Returns the step that comes next. The tallies that this one reads have to be there.
fn Evaluation.take_step(self, at: Int, inputs: Inputs, plans: [Plan<R>]) -> Int {
  step = @route.steps[at]
  if Bool.from_value(@foresee(step.test, inputs, plans)) { step.if_true } else { step.if_false }
}

// What `evaluate` will give.
fn Evaluation.foresee(self, test: Expr, inputs: Inputs, plans: [Plan<R>]) -> Value {
  match test {
    :constant(value) => value
    :operand(operand) => inputs.get(operand)
    :binary(operator, left, right) =>
      operator.apply(@foresee(left, inputs, plans), @foresee(right, inputs, plans))
    :ask(i, operands) => {
      tally = @inner[i].tallies.find(inputs.get_all(operands)) else panic("it was counted ahead")
      plans[i].question.answer(@inner[i].tallies.at(tally).count)
    }
    :negation(_) | :conjunction(_) => panic("a term has no condition in it")
  }
}

fn Inputs.get_all(self, operands: [Operand]) -> List<Value> {
  operands.map(operand => @get(operand))
}

type Reading { reader: BranchId, tally: Id<Tally> }

// What these branches read of the inner plan `i`.
fn Evaluation.readings_of(self, i: Int, readers: Set<BranchId>) -> List<Reading> {
  claim every reading in result { readers.has(reading.reader) }

  var readings = List<Reading>()
  for reader in readers {
    reads = @branches[reader].reads
    found = reads.get(reads.partition_point(read => read.inner < i)) else continue
    if found.inner == i { readings.push(Reading { reader, tally: found.tally }) }
  }

  readings
}

fn Evaluation.stop_all(edit self, plan: Plan<R>, store: ProofOnly<Store<R>>, readings: [Reading]) {
  proved require @is_current(plan, store)
  claim @is_current(plan, store), identical(@inner, old @inner), identical(@checked, old @checked)
  claim every reader: BranchId {
    every given: List<Value> {
      @read_by(reader, given) == (old self).read_by(reader, given)
        or (@read_by(reader, given) is none and readings.any(reading => reading.reader == reader))
    }
  }

  for reading in readings { @remove_reader(plan, store, reading.tally, reading.reader) }
}

// Drops the tallies that have no reader, unless they'll be asked for again.
fn Evaluation.drop_needless(
  edit self,
  plan: Plan<R>,
  store: ProofOnly<Store<R>>,
  requests: Requests,
  impact: Impact,
  edit work: Work,
) {
  proved require @is_current(plan, store)
  claim @is_current(plan, store), @has_same_readers(old self)
  claim @has_reported(work, old self, old work)

  for id in copy @unread {
    tally = @tallies.get(id) else continue

    // If most of a group's rows would be checked again, it's cheaper to count the others afresh.
    is_worth_keeping = requests.has(@tallies.name_of(id))
      and 2 * (impact.losses.get(tally.group) else 0) <= @groups.at(tally.group).rows.size
    if not is_worth_keeping { @drop_if_unread(plan, store, id, edit work) }
  }
}
