// Drops the tallies that a batch of changes makes needless, before they'd be brought up to date.
//
// Inner quantifiers are updated first, so their new rows would meet the tallies of outer records
// that the same edit changes or removes, or whose guards it lifts. That could take a check for each
// pair of changes. What's foreseen here only saves work: a tally that's dropped by mistake is
// counted again when it's asked for.

part of evaluation

// The new columns of the rows that are about to be replaced, or none for those that are removed.
type Replacements = Map<Id<Row>, List<Value>?>

fn Evaluation.replacements(
  self,
  plan: Plan<R>,
  store: Store<R>,
  touched: [RecordId],
) -> Replacements {
  var replacements = Replacements()
  if touched.size <= 1 or plan.inner.is_empty() { return replacements }
  for target in touched {
    if plan.collection != target.collection { continue }
    found = @rows.find(target.id) else continue
    values = store.get(target).map(record => read_columns(plan, target, record))
    if values != @rows.at(found).values { replacements[found] = values }
  }

  replacements
}

fn Evaluation.branches_of(self, replacements: Replacements) -> Set<BranchId> {
  claim every branch: BranchId {
    if result.has(branch) { @branches.has(branch) }
  }

  var branches = Set<BranchId>()
  for replaced, _ in replacements {
    for tally in @groups.at(@rows.at(replaced).group).tallies {
      branch = BranchId { tally, row: replaced }
      if @branches.has(branch) { branches.add(branch) }
    }
  }

  branches
}

type Reading { reader: BranchId, tally: Id<Tally> }

// What the stale branches read of the inner plan `i`, and won't ask for again. The inner plans
// before that one are up to date, and count whatever they have to for the answer.
fn Evaluation.find_abandoned(
  edit self,
  plan: Plan<R>,
  store: ProofOnly<Store<R>>,
  i: Int,
  stale: Set<BranchId>,
  replacements: Replacements,
  edit work: Work,
) -> List<Reading> {
  proved require @is_ready_before(i, plan, store)
  claim @has_looked_ahead(i, plan, store, stale, old self), @has_reported(work, old self, old work)
  claim every reading in result { stale.has(reading.reader) }

  var abandoned = List<Reading>()
  for reader in stale {
    invariant @has_looked_ahead(i, plan, store, stale, old self)
    invariant @has_reported(work, old self, old work)

    tally = @branches[reader].reads.first_where(read => read.inner == i)?.tally else continue
    var question = @next_question(plan, i, reader, replacements)

    for earlier in 0..i {
      invariant @has_looked_ahead(i, plan, store, stale, old self)
      invariant @has_reported(work, old self, old work)

      guard = question else break
      if guard.inner != earlier { continue }
      asker = Asker { branch: reader, store }
      @inner[earlier].count_ahead(plan.inner[earlier], guard.arguments, asker, edit work)
      question = @next_question(plan, i, reader, replacements)
    }

    if question != Unanswered { inner: i, arguments: @inner[i].tallies.name_of(tally) } {
      abandoned.push(Reading { reader, tally })
    }
  }

  abandoned
}

// Counts a tally that the asker is going to read when it's rechecked.
fn Evaluation.count_ahead(
  edit self,
  plan: Plan<R>,
  arguments: List<Value>,
  asker: Asker<R>,
  edit work: Work,
) {
  proved require @is_current(plan, asker.store)
  claim @is_current(plan, asker.store), @has_reported(work, old self, old work)
  claim every reader: BranchId {
    every given: List<Value> {
      @read_by(reader, given) == (old self).read_by(reader, given)
        or (@read_by(reader, given) is none and reader == asker.branch)
    }
  }

  tally = @ask(plan, arguments, asker, edit work)
  @remove_reader(plan, asker.store, tally, asker.branch)
}

data Unanswered { inner: Int, arguments: List<Value> }

// The first question that a branch will ask, of those that the first `ready` inner plans haven't
// already answered. A branch asks the inner plans in order, and each at most once.
fn Evaluation.next_question(
  self,
  plan: Plan<R>,
  ready: Int,
  branch: BranchId,
  replacements: Replacements,
) -> Unanswered? {
  inputs = Inputs {
    arguments: @tallies.name_of(branch.tally),
    columns: if replacements.has(branch.row) {
      try replacements[branch.row]
    } else {
      @rows.at(branch.row).values
    },
  }

  if plan.joins.any(join => inputs.columns[join.column] != inputs.arguments[join.argument]) {
    return none
  }

  _ = (@will_hold(plan.filters, inputs, plan, ready)
      and @will_hold(plan.conditions, inputs, plan, ready)) catch question {
    return question
  }

  none
}

fn Evaluation.will_hold(self, parts: [Expr], inputs: Inputs, plan: Plan<R>, ready: Int) -> Bool
    fails Unanswered {
  parts.all(part => Bool.from_value(@foresee(part, inputs, plan, ready)))
}

// What `evaluate` will give, if the answers that it needs are at hand.
fn Evaluation.foresee(self, expr: Expr, inputs: Inputs, plan: Plan<R>, ready: Int) -> Value
    fails Unanswered {
  match expr {
    :constant(value) => value
    :operand(operand) => inputs.get(operand)
    :negation(part) => :flag(not Bool.from_value(@foresee(part, inputs, plan, ready)))
    :conjunction(parts) => :flag(@will_hold(parts, inputs, plan, ready))
    :binary(operator, left, right) =>
      operator.apply(@foresee(left, inputs, plan, ready), @foresee(right, inputs, plan, ready))
    :ask(i, operands) => {
      arguments: List<Value> = operands.map(operand => inputs.get(operand))
      if i < ready and @inner[i].tallies.find(arguments) is some(tally) {
        return plan.inner[i].question.answer(@inner[i].tallies.at(tally).count)
      }

      fail Unanswered { inner: i, arguments }
    }
  }
}

// Takes these readers away, and drops the tallies that have none left. The plan is about to catch
// up with `change_count` changes.
fn Evaluation.abandon(
  edit self,
  plan: Plan<R>,
  store: ProofOnly<Store<R>>,
  readings: [Reading],
  change_count: Int,
  edit work: Work,
) {
  proved require @is_current(plan, store)
  claim @is_current(plan, store), @has_reported(work, old self, old work)
  claim every reader: BranchId {
    every given: List<Value> {
      @read_by(reader, given) == (old self).read_by(reader, given)
        or (@read_by(reader, given) is none and readings.any(reading => reading.reader == reader))
    }
  }

  for reading in readings { @remove_reader(plan, store, reading.tally, reading.reader) }

  for id in copy @unread {
    tally = @tallies.get(id) else continue

    // A new reader may yet ask for it, so it stays if keeping it up is cheaper than counting again.
    is_cheap = plan.inner.is_empty() and change_count <= @groups.at(tally.group).rows.size
    if tally.readers.is_empty() and not is_cheap {
      @forget_all(plan, store, id, edit work)
      @drop_tally(plan, id)
    }
  }
}
