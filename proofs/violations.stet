// Lemmas for the proof that the violations which were reported are those that a recheck finds.

part of evaluation

internal proof fn reports_what_it_finds<R: Owned + Copy>(
  state: Evaluation<R>,
  plan: Plan<R>,
  store: Store<R>,
  records: List<RecordId>,
) {
  require state.is_settled(plan, store)
  claim state.reported(records) >= 0
  claim (state.reported(records) > 0) == finds(plan, store, [], records)

  reports_for_its_tallies(state, plan, store, records)
  prove every id: Id<Tally> {
    if state.tallies.has(id) { state.tallies.name_of(id).is_empty() }
  } by {
    has_a_reader(state, plan, id)
  }

  prove state.is_read(nobody, [])
}

proof fn has_a_reader<R: Owned + Copy>(state: Evaluation<R>, plan: Plan<R>, id: Id<Tally>) {
  require state.is_consistent(plan), state.unread.is_empty(), state.tallies.has(id)
  claim any reader: BranchId { state.is_read(reader, state.tallies.name_of(id)) }
}

spec fn Evaluation.has_tally_that_finds(
  self,
  plan: Plan<R>,
  store: Store<R>,
  records: List<RecordId>,
) -> Bool {
  any id: Id<Tally> {
    @tallies.has(id) and finds(plan, store, @tallies.name_of(id), records)
  }
}

proof fn reports_for_its_tallies<R: Owned + Copy>(
  state: Evaluation<R>,
  plan: Plan<R>,
  store: Store<R>,
  records: List<RecordId>,
) {
  require state.is_current(plan, store), state.is_swept()
  decreases depth(plan.inner)
  claim state.reported(records) >= 0
  claim (state.reported(records) > 0) == state.has_tally_that_finds(plan, store, records)

  prove every i in 0..state.inner.size {
    state.inner[i].reported(records) >= 0
      and (state.inner[i].reported(records) > 0)
        == state.inner[i].has_tally_that_finds(plan.inner[i], store, records)
  } by {
    reports_for_its_tallies(state.inner[i], plan.inner[i], store, records)
  }

  adding_up(state.inner, records)
  finding(state.checked, records)
  nothing_is_made_up(state, plan, store, records)
  nothing_is_missed(state, plan, store, records)
}

proof fn adding_up<R: Owned + Copy>(inner: [Evaluation<R>], records: List<RecordId>) {
  require every i in 0..inner.size { inner[i].reported(records) >= 0 }
  claim reported_by(inner, records) >= 0
  claim (reported_by(inner, records) > 0)
    == any i in 0..inner.size { inner[i].reported(records) > 0 }
}

proof fn finding(checked: Checked, records: List<RecordId>) {
  claim found_in(checked, records) >= 0
  claim (found_in(checked, records) > 0)
    == any branch: BranchId { has_found(checked, branch, records) }
}

proof fn nothing_is_made_up<R: Owned + Copy>(
  state: Evaluation<R>,
  plan: Plan<R>,
  store: Store<R>,
  records: List<RecordId>,
) {
  require state.is_current(plan, store), state.is_swept()
  claim every branch: BranchId {
    if has_found(state.checked, branch, records) {
      state.has_tally_that_finds(plan, store, records)
    }
  } by {
    its_tally_finds(state, plan, store, branch, records)
  }

  claim every i in 0..state.inner.size {
    every id: Id<Tally> {
      if state.inner[i].tallies.has(id)
          and finds(plan.inner[i], store, state.inner[i].tallies.name_of(id), records) {
        state.has_tally_that_finds(plan, store, records)
      }
    }
  } by {
    given = state.inner[i].tallies.name_of(id)
    has_a_reader(state.inner[i], plan.inner[i], id)
    prove every reader: BranchId {
      if state.inner[i].is_read(reader, given) { state.has_tally_that_finds(plan, store, records) }
    } by {
      its_tally_finds(state, plan, store, reader, records)
    }
  }
}

// What a branch has found, or an inner tally that it reads, is what a recheck of its pair finds.
spec fn Evaluation.branch_finds(
  self,
  plan: Plan<R>,
  store: Store<R>,
  branch: BranchId,
  records: List<RecordId>,
) -> Bool {
  has_found(@checked, branch, records) or any i in 0..min(@inner.size, plan.inner.size) {
    any given: List<Value> {
      @inner[i].is_read(branch, given) and finds(plan.inner[i], store, given, records)
    }
  }
}

proof fn finds_as_a_recheck<R: Owned + Copy>(
  state: Evaluation<R>,
  plan: Plan<R>,
  store: Store<R>,
  branch: BranchId,
  records: List<RecordId>,
) {
  require state.is_current(plan, store), is_pair(state.rows, state.tallies, branch)
  claim state.branch_finds(plan, store, branch, records) == finds_at(
    plan,
    store,
    state.tallies.name_of(branch.tally),
    state.rows.at(branch.row).values,
    records,
  )

  here = scene(plan, store, state.tallies.name_of(branch.tally), state.rows.at(branch.row).values)
  leads_by_asking(here, :conjunction(plan.conditions), records)
}

proof fn its_tally_finds<R: Owned + Copy>(
  state: Evaluation<R>,
  plan: Plan<R>,
  store: Store<R>,
  branch: BranchId,
  records: List<RecordId>,
) {
  require state.is_current(plan, store),
    state.checked.has(branch),
    state.branch_finds(plan, store, branch, records)
  claim state.has_tally_that_finds(plan, store, records)

  finds_as_a_recheck(state, plan, store, branch, records)
  target = RecordId { collection: plan.collection else "", id: state.rows.name_of(branch.row) }
  prove state.columns_of(plan, target) == state.rows.at(branch.row).values
  prove row(plan, store, target) == state.rows.at(branch.row).values
  prove candidates(plan, store).has(target)
}

proof fn nothing_is_missed<R: Owned + Copy>(
  state: Evaluation<R>,
  plan: Plan<R>,
  store: Store<R>,
  records: List<RecordId>,
) {
  require state.is_current(plan, store)

  spec is_reported = (any branch: BranchId { has_found(state.checked, branch, records) })
    or any i in 0..plan.inner.size {
      state.inner[i].has_tally_that_finds(plan.inner[i], store, records)
    }

  claim if state.has_tally_that_finds(plan, store, records) { is_reported }

  prove every tally: Id<Tally> {
    every target: RecordId {
      if state.tallies.has(tally)
          and row(plan, store, target) is some(columns)
          and row_key(plan, columns) == tally_key(plan, state.tallies.name_of(tally))
          and finds_at(plan, store, state.tallies.name_of(tally), columns, records) {
        is_reported
      }
    }
  } by {
    prove state.columns_of(plan, target) == row(plan, store, target)
    if state.row_of(plan, target) is some(id) {
      branch = BranchId { tally, row: id }
      prove is_pair(state.rows, state.tallies, branch)
      finds_as_a_recheck(state, plan, store, branch, records)
      prove state.branch_finds(plan, store, branch, records)
    }
  }
}
