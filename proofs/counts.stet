// Lemmas for the proof that each tally has the right count.

part of evaluation

proof fn recording(checked: Checked, branch: BranchId, outcome: Outcome) {
  claim differs_only_at(branch, checked.with_entry(branch, outcome), checked)
}

proof fn erasing(checked: Checked, branch: BranchId) {
  claim differs_only_at(branch, checked.without(branch), checked)
}

spec fn without_all(checked: Checked, tally: Id<Tally>, rows: [Id<Row>]) -> Checked {
  last = rows.last() else return checked
  without_all(checked, tally, rows[..rows.size - 1]).without(BranchId { tally, row: last })
}

proof fn erasing_all(checked: Checked, tally: Id<Tally>, rows: [Id<Row>]) {
  spec rest = without_all(checked, tally, rows)

  decreases rows.size

  claim every branch: BranchId {
    rest.get(branch)
      == if branch.tally == tally and rows.has(branch.row) { none } else { checked.get(branch) }
  }

  claim every id: Id<Tally> {
    id == tally or matches_for(rest, id) == matches_for(checked, id)
  }

  claim every records: List<RecordId> {
    if every branch: BranchId { not has_found(checked, branch, records) } {
      found_in(rest, records) == found_in(checked, records)
    }
  }

  if rows.last() is some(last) {
    erasing_all(checked, tally, rows[..rows.size - 1])
    erasing(without_all(checked, tally, rows[..rows.size - 1]), BranchId { tally, row: last })
  }
}

proof fn no_matches(checked: Checked, tally: Id<Tally>) {
  require every branch: BranchId {
    if branch.tally == tally { not matched(checked, branch) }
  }

  claim matches_for(checked, tally) == 0
}

proof fn others_stay_right<R: Owned + Copy>(
  plan: Plan<R>,
  store: Store<R>,
  branch: BranchId,
  inner: [Evaluation<R>],
  before: [Evaluation<R>],
) {
  require has_same_readers_but(branch, inner, before)
  claim every other: BranchId {
    every last: Outcome? {
      other == branch
        or would_repeat(plan, store, other, last, inner)
          == would_repeat(plan, store, other, last, before)
    }
  }
}

// A branch stays right in another store if no answer that it reads is different there.
proof fn stays_right<R: Owned + Copy>(
  plan: Plan<R>,
  before: Store<R>,
  store: Store<R>,
  branch: BranchId,
  last: Outcome?,
  inner_before: [Evaluation<R>],
  inner: [Evaluation<R>],
) {
  require inner.size == plan.inner.size, inner_before.size == inner.size
  require would_repeat(plan, before, branch, last, inner_before)
  require every i in 0..inner.size {
    every given: List<Value> {
      inner[i].read_by(branch, given) == inner_before[i].read_by(branch, given)
        and if inner_before[i].is_read(branch, given) {
          answer(plan.inner[i], before, given) == answer(plan.inner[i], store, given)
        }
    }
  }

  claim would_repeat(plan, store, branch, last, inner)

  if last is some(outcome) {
    same_answers(
      scene(plan, before, outcome.arguments, outcome.columns),
      store,
      :conjunction(plan.conditions),
    )
  }
}

proof fn asking_in_turn<R: Owned + Copy>(here: Scene<R>, parts: [Expr], done: Int) {
  require 0 <= done < parts.size, here.all_hold(parts[..done])
  claim here.all_hold(parts[..done + 1]) == (here.value(parts[done]) == :flag(true))
  claim every i in 0..here.plans.size {
    every given: List<Value> {
      here.any_asks(parts[..done + 1], i, given)
        == (here.any_asks(parts[..done], i, given) or here.asks(parts[done], i, given))
    }
  }

  claim if here.value(parts[done]) != :flag(true) {
    not here.all_hold(parts) and every i in 0..here.plans.size {
      every given: List<Value> {
        here.any_asks(parts, i, given) == here.any_asks(parts[..done + 1], i, given)
      }
    }
  }
}

// A tally's count is the one that a recheck gives.
proof fn count_is_right<R: Owned + Copy>(
  state: Evaluation<R>,
  plan: Plan<R>,
  store: Store<R>,
  tally: Id<Tally>,
) {
  require state.is_current(plan, store), state.tallies.has(tally)
  claim plan.question.answer(state.tallies.at(tally).count)
    == answer(plan, store, state.tallies.name_of(tally))

  arguments = state.tallies.name_of(tally)
  targets = candidates(plan, store)
  prove every target: RecordId {
    counts(plan, store, arguments, target)
      == (state.row_of(plan, target) is some(id)
        and matched(state.checked, BranchId { tally, row: id }))
  } by {
    counts_if_matched(state, plan, store, tally, target)
  }

  prove every branch: BranchId {
    if branch.tally == tally and matched(state.checked, branch) {
      any target in targets { state.row_of(plan, target) == branch.row }
    }
  } by {
    prove state.rows.has(branch.row)
    target = RecordId { collection: plan.collection else "", id: state.rows.name_of(branch.row) }
    prove state.row_of(plan, target) == branch.row
    prove row(plan, store, target) is not none
    prove targets.has(target)
  }

  matches_are_counted(state, plan, store, arguments, tally, state.checked, targets)
}

proof fn counts_if_matched<R: Owned + Copy>(
  state: Evaluation<R>,
  plan: Plan<R>,
  store: Store<R>,
  tally: Id<Tally>,
  target: RecordId,
) {
  require state.is_current(plan, store), state.tallies.has(tally)
  claim counts(plan, store, state.tallies.name_of(tally), target)
    == (state.row_of(plan, target) is some(id)
      and matched(state.checked, BranchId { tally, row: id }))

  prove state.columns_of(plan, target) == row(plan, store, target)

  if state.row_of(plan, target) is some(id) {
    branch = BranchId { tally, row: id }
    prove state.rows.has(id) and row(plan, store, target) == state.rows.at(id).values
    prove is_pair(state.rows, state.tallies, branch)
      == (row_key(plan, state.rows.at(id).values) == tally_key(plan, state.tallies.name_of(tally)))
    prove state.checked.has(branch) == is_pair(state.rows, state.tallies, branch)
    prove state.is_right(plan, store, branch)
  }
}

// Pairs off a tally's matches with the records that count for it.
proof fn matches_are_counted<R: Owned + Copy>(
  state: Evaluation<R>,
  plan: Plan<R>,
  store: Store<R>,
  arguments: [Value],
  tally: Id<Tally>,
  checked: Checked,
  targets: [RecordId],
) {
  require every j in 0..targets.size {
    every i in 0..j { targets[i] != targets[j] }
  }

  require every target in targets {
    counts(plan, store, arguments, target)
      == (state.row_of(plan, target) is some(id) and matched(checked, BranchId { tally, row: id }))
  }

  require every branch: BranchId {
    if branch.tally == tally and matched(checked, branch) {
      any target in targets { state.row_of(plan, target) == branch.row }
    }
  }

  decreases targets.size
  claim matches_for(checked, tally) == count_among(plan, store, arguments, targets)

  if targets.last() is some(last) {
    rest = targets[..targets.size - 1]
    if state.row_of(plan, last) is some(id) {
      branch = BranchId { tally, row: id }
      matches_are_counted(state, plan, store, arguments, tally, checked.without(branch), rest)
    } else {
      matches_are_counted(state, plan, store, arguments, tally, checked, rest)
    }
  }
}
