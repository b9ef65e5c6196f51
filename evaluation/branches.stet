// Checks one row for one tally, and takes that back.

part of evaluation

// Checks a branch, and brings its tally's count into line.
fn Evaluation.recheck(
  edit self,
  plan: Plan<R>,
  store: ProofOnly<Store<R>>,
  branch: BranchId,
  edit counts_before: Map<Id<Tally>, Int>,
  edit work: Work,
) {
  proved require @can_check(plan, store), @counts_add_up()
  proved require is_pair(@rows, @tallies, branch), keeps_branches(plan) or not @checked.has(branch)
  claim @can_check(plan, store), @counts_add_up()
  claim @checked.has(branch), @changed_only(branch, plan, store, old self)
  claim @has_followed(counts_before, old self, old counts_before)
  claim @has_reported(work, old self, old work)

  difference = @check(plan, store, branch, edit work)
  @recount(plan, branch, difference, edit counts_before)
}

// Takes back a branch's share of its tally's count.
fn Evaluation.retract(
  edit self,
  plan: Plan<R>,
  store: ProofOnly<Store<R>>,
  branch: BranchId,
  edit counts_before: Map<Id<Tally>, Int>,
  edit work: Work,
) {
  proved require @can_check(plan, store), @counts_add_up()
  proved require @checked.has(branch), keeps_branches(plan) or @is_right(plan, store, branch)
  claim @can_check(plan, store), @counts_add_up()
  claim not @checked.has(branch), @changed_only(branch, plan, store, old self)
  claim @has_followed(counts_before, old self, old counts_before)
  claim @has_reported(work, old self, old work)

  found_again = if keeps_branches(plan) { 0 } else { @check(plan, store, branch, edit work) }
  difference = @forget(plan, store, branch, edit work) - found_again
  @recount(plan, branch, difference, edit counts_before)
}

// Evaluates a branch afresh, and returns how much that adds to its tally's count.
fn Evaluation.check(
  edit self,
  plan: Plan<R>,
  store: ProofOnly<Store<R>>,
  branch: BranchId,
  edit work: Work,
) -> Int {
  proved require @can_check(plan, store), is_pair(@rows, @tallies, branch)
  claim @can_check(plan, store), identical(@tallies, old @tallies)
  claim @checked.has(branch),
    @changed_only(branch, plan, store, old self),
    differs_only_at(branch, @checked, old @checked)
  claim result
    == Int(matched(@checked, branch)) - Int(keeps_branches(plan) and matched(old @checked, branch))
  claim @has_reported(work, old self, old work)

  forgotten = @forget(plan, store, branch, edit work)
  work.checks += 1

  var reads = List<Read>()
  inputs = Inputs {
    arguments: @tallies.name_of(branch.tally),
    columns: @rows.at(branch.row).values,
  }

  asker = Asker { branch, store }
  matches = all_hold(plan.conditions, inputs, asker, plan.inner, edit @inner, edit reads, edit work)
  if matches { work.note(plan.subjects, inputs, 1) }
  if keeps_branches(plan) and (matches or not reads.is_empty()) {
    @branches[branch] = Branch { matches, reads }
  }

  spec violation = if matches {
    named(plan.subjects, inputs.arguments, inputs.columns)
  } else {
    none
  }

  spec outcome = Outcome {
    arguments: inputs.arguments,
    columns: inputs.columns,
    matches,
    violation,
  }

  proof recording(@checked, branch, outcome)
  @checked = proof_only(@checked.with_entry(branch, outcome))
  proof others_stay_right(plan, store, branch, @inner, old @inner)
  forgotten + Int(matches)
}

// A plan that only counts keeps no branches, and checks a row again when it goes. Without a join,
// it could have as many matches as there are pairs of records.
fn keeps_branches<R: Owned>(plan: Plan<R>) -> Bool {
  plan.subjects is not none or not plan.inner.is_empty()
}

// Takes back what a branch found, and returns how much that adds to its tally's count.
fn Evaluation.forget(
  edit self,
  plan: Plan<R>,
  store: ProofOnly<Store<R>>,
  branch: BranchId,
  edit work: Work,
) -> Int {
  proved require @can_check(plan, store)
  claim @can_check(plan, store), identical(@tallies, old @tallies)
  claim not @checked.has(branch),
    @changed_only(branch, plan, store, old self),
    differs_only_at(branch, @checked, old @checked)
  claim has_same_readers_but(branch, @inner, old @inner)
  claim result == -Int(keeps_branches(plan) and matched(old @checked, branch))
  claim @has_reported(work, old self, old work)

  proof erasing(@checked, branch)
  @checked = proof_only(@checked.without(branch))
  found = @branches.swap_remove(branch) else return 0
  stop_reading(branch, found.reads, plan.inner, store, edit @inner)
  proof others_stay_right(plan, store, branch, @inner, old @inner)
  if not found.matches { return 0 }

  inputs = Inputs {
    arguments: @tallies.name_of(branch.tally),
    columns: @rows.at(branch.row).values,
  }

  work.note(plan.subjects, inputs, -1)
  -1
}

// What one branch is checked on.
type Inputs { arguments: [Value], columns: [Value] }

fn Inputs.get(self, operand: Operand) -> read Value {
  match operand {
    :column(i) => @columns[i]
    :argument(i) => @arguments[i]
  }
}

// This has to stop at the first part that's false. A tally that finds violations reports them for
// as long as it's read, so it may only be read once the conditions before it have held.
fn all_hold<R: Owned + Copy>(
  parts: [Expr],
  inputs: Inputs,
  asker: Asker<R>,
  plans: [Plan<R>],
  edit inner: [Evaluation<R>],
  edit reads: List<Read>,
  edit work: Work,
) -> Bool {
  spec here = Scene {
    plans,
    store: asker.store,
    arguments: inputs.arguments,
    columns: inputs.columns,
  }

  proved require are_current(inner, plans, asker.store)
  claim result == here.all_hold(parts), are_current(inner, plans, asker.store)
  claim has_noted(asker.branch, reads, inner, old inner),
    every read in old reads { reads.has(read) }
  claim every i in 0..inner.size {
    every given: List<Value> {
      inner[i].is_read(asker.branch, given)
        == ((old inner)[i].is_read(asker.branch, given) or here.any_asks(parts, i, given))
    }
  }

  claim have_reported(inner, work, old inner, old work)

  for done, part in parts {
    invariant every i in 0..inner.size {
      every given: List<Value> {
        inner[i].is_read(asker.branch, given)
          == ((old inner)[i].is_read(asker.branch, given) or here.any_asks(parts[..done], i, given))
      }
    }

    proof asking_in_turn(here, parts, done)
    value = evaluate(part, inputs, asker, plans, edit inner, edit reads, edit work)
    if not Bool.from_value(value) { return false }
  }

  true
}

fn evaluate<R: Owned + Copy>(
  expr: Expr,
  inputs: Inputs,
  asker: Asker<R>,
  plans: [Plan<R>],
  edit inner: [Evaluation<R>],
  edit reads: List<Read>,
  edit work: Work,
) -> Value {
  spec here = Scene {
    plans,
    store: asker.store,
    arguments: inputs.arguments,
    columns: inputs.columns,
  }

  proved require are_current(inner, plans, asker.store)
  claim result == here.value(expr), are_current(inner, plans, asker.store)
  claim has_noted(asker.branch, reads, inner, old inner),
    every read in old reads { reads.has(read) }
  claim every i in 0..inner.size {
    every given: List<Value> {
      inner[i].is_read(asker.branch, given)
        == ((old inner)[i].is_read(asker.branch, given) or here.asks(expr, i, given))
    }
  }

  claim have_reported(inner, work, old inner, old work)

  match expr {
    :constant(value) => value
    :operand(operand) => inputs.get(operand)
    :negation(part) => {
      :flag(
        not Bool.from_value(evaluate(part, inputs, asker, plans, edit inner, edit reads, edit work))
      )
    }
    :conjunction(parts) =>
      :flag(all_hold(parts, inputs, asker, plans, edit inner, edit reads, edit work))
    :binary(operator, left, right) => {
      a = evaluate(left, inputs, asker, plans, edit inner, edit reads, edit work)
      b = evaluate(right, inputs, asker, plans, edit inner, edit reads, edit work)
      operator.apply(a, b)
    }

    :ask(i, operands) => {
      arguments: List<Value> = operands.map(operand => inputs.get(operand))
      prove arguments == here.pick_all(operands)
      id = inner[i].ask(plans[i], arguments, asker, edit work)
      proof count_is_right(inner[i], plans[i], asker.store, id)
      reads.push(Read { inner: i, tally: id })
      plans[i].question.answer(inner[i].tallies.at(id).count)
    }
  }
}

fn Work.note(edit self, subjects: List<Subject>?, inputs: Inputs, difference: Int) {
  claim every records: List<RecordId> {
    @net(records)
      == (old self).net(records)
        + if named(subjects, inputs.arguments, inputs.columns) == records { difference } else { 0 }
  }

  records = (subjects else return).map(subject => {
    RecordId { collection: subject.collection, id: text_of(inputs.get(subject.id)) }
  })

  @violations.get_or_insert(records, 0) += difference
}
