// Keeps the rows in line with the records, and in their groups.

part of evaluation

fn Evaluation.update_rows(
  edit self,
  plan: Plan<R>,
  delta: Delta<R>,
  edit pending: Pending,
  edit work: Work,
) {
  proved require @is_current_but_for(plan, delta.store, pending.stale), delta.is_complete()
  proved require every target: RecordId {
    @columns_of(plan, target) == row(plan, delta.before, target)
  }

  claim @is_current_but_for(plan, delta.store, pending.stale)
  claim every target: RecordId { @columns_of(plan, target) == row(plan, delta.store, target) }
  claim @has_followed(pending.counts_before, old self, old pending.counts_before)
  claim @has_reported(work, old self, old work)

  for done, target in delta.touched {
    invariant every other: RecordId {
      @columns_of(plan, other)
        == if delta.touched[..done].has(other) {
          row(plan, delta.store, other)
        } else {
          row(plan, delta.before, other)
        }
    }

    if plan.collection != target.collection { continue }
    @update_row(plan, delta.store, target, edit pending, edit work)
  }
}

// Replaces a record's row and checks it, if the fields that the plan reads have changed.
fn Evaluation.update_row(
  edit self,
  plan: Plan<R>,
  store: Store<R>,
  target: RecordId,
  edit pending: Pending,
  edit work: Work,
) {
  proved require @is_current_but_for(plan, store, pending.stale),
    plan.collection == target.collection
  proved require if @columns_of(plan, target) is some(columns) {
    filtering<R>(columns).all_hold(plan.filters)
  }

  claim @is_current_but_for(plan, store, pending.stale)
  claim @columns_of(plan, target) == row(plan, store, target)
  claim every other: RecordId {
    other == target or @columns_of(plan, other) == (old self).columns_of(plan, other)
  }

  claim @has_followed(pending.counts_before, old self, old pending.counts_before)
  claim @has_reported(work, old self, old work)

  change = @row_change(plan, store, target)
  if change.leaving is some(gone) {
    @remove_row(plan, proof_only(store), gone, edit pending, edit work)
  }

  columns = change.arriving(plan, edit work) else return
  @insert_row(plan, proof_only(store), target.id, columns, edit pending, edit work)
}

// The row that a record had, and the columns that it has now. Both are none if they're the same.
type RowChange { leaving: Id<Row>?, columns: List<Value>? }

// What an update does with a record of the plan's collection. Looking ahead asks this too.
inline fn Evaluation.row_change(
  self,
  plan: Plan<R>,
  store: Store<R>,
  target: RecordId,
) -> RowChange {
  spec now =
    store.get(target).map(record => { plan.columns.map(field => field.value_in(target, record)) })

  claim if now == @values_of(target.id) {
    result.leaving is none and result.columns is none
  } else {
    result.leaving == @rows.find(target.id) and result.columns == now
  }

  columns = store.get(target).map(record => read_columns(plan, target, record))
  leaving = @rows.find(target.id)
  if leaving is some(found) and columns == @rows.at(found).values {
    return RowChange { leaving: none, columns: none }
  }

  RowChange { leaving, columns }
}

// The columns of the record's new row, if it gets one.
inline fn RowChange.arriving<R: Owned + Copy>(
  take self,
  plan: Plan<R>,
  edit work: Work,
) -> List<Value>? {
  claim every records: List<RecordId> { work.net(records) == (old work).net(records) }
  claim result
    == if old @columns is some(given) and filtering<R>(given).all_hold(plan.filters) {
      old @columns
    } else {
      none
    }

  columns = try take @columns
  if passes_filters(plan, columns, edit work) { columns } else { none }
}

fn read_columns<R: Owned + Copy>(plan: Plan<R>, target: RecordId, record: R) -> List<Value> {
  claim result == plan.columns.map(field => field.value_in(target, record))

  plan.columns.map(field => field.read(target.id, record))
}

fn passes_filters<R: Owned + Copy>(plan: Plan<R>, columns: [Value], edit work: Work) -> Bool {
  claim result == filtering<R>(columns).all_hold(plan.filters)
  claim every records: List<RecordId> { work.net(records) == (old work).net(records) }

  // These stay empty, since a filter asks nothing.
  var inner = List<Evaluation<R>>(), reads = List<Read>()
  asker = Asker<R> { branch: nobody, store: proof_only(Store<R>.new()) }
  all_hold(
    plan.filters,
    Inputs { arguments: [], columns },
    asker,
    [],
    edit inner,
    edit reads,
    edit work,
  )
}

// Adds a row, and checks it for each tally of its group.
fn Evaluation.insert_row(
  edit self,
  plan: Plan<R>,
  store: ProofOnly<Store<R>>,
  record_id: Str,
  take values: List<Value>,
  edit pending: Pending,
  edit work: Work,
) {
  proved require @is_current_but_for(plan, store, pending.stale)
  claim @is_current_but_for(plan, store, pending.stale)
  claim @values_of(record_id) == values
  claim every other: Text {
    other == record_id or @values_of(other) == (old self).values_of(other)
  }

  claim @has_followed(pending.counts_before, old self, old pending.counts_before)
  claim @has_reported(work, old self, old work)

  added = @add_row(plan, record_id, values)
  spec rows = @rows
  tallies = @groups.at(@rows.at(added).group).tallies.keys()
  for done, tally in tallies {
    invariant @can_check(plan, store), @counts_add_up()
    invariant @is_right_but_for(plan, store, pending.stale), identical(@rows, rows)
    invariant @has_followed(pending.counts_before, old self, old pending.counts_before)
    invariant every branch: BranchId {
      @checked.has(branch)
        == (is_pair(@rows, @tallies, branch)
          and not (branch.row == added and tallies[done..].has(branch.tally)))
    }

    invariant @has_reported(work, old self, old work)

    @recheck(plan, store, BranchId { tally, row: added }, edit pending.counts_before, edit work)
  }
}

fn Evaluation.add_row(
  edit self,
  plan: Plan<R>,
  record_id: Str,
  take values: List<Value>,
) -> Id<Row> {
  proved require @is_consistent(plan)
  claim @is_consistent(plan), @rows.has(result), not (old @rows).has(result)
  claim every id: Id<Row> {
    id == result or identical(@rows.get(id), (old @rows).get(id))
  }

  claim @values_of(record_id) == values
  claim every other: Text {
    other == record_id or @values_of(other) == (old self).values_of(other)
  }

  group = @group_for(plan, plan.key_for_columns(values))
  added = @rows.add(record_id, Row { group, values }) else panic("its old row is gone")
  @groups.at(group).rows.add(added)
  added
}

fn Evaluation.group_for(edit self, _plan: Plan<R>, key: List<Value>) -> Id<Group> {
  proved require @is_consistent(_plan)
  claim @is_consistent(_plan), @groups.has(result) and @groups.name_of(result) == key

  @groups.find_or_add_by(key, _ => Group {})
}

// Takes back what a row counted for, and removes it.
fn Evaluation.remove_row(
  edit self,
  plan: Plan<R>,
  store: ProofOnly<Store<R>>,
  gone: Id<Row>,
  edit pending: Pending,
  edit work: Work,
) {
  proved require @is_current_but_for(plan, store, pending.stale), @rows.has(gone)
  claim @is_current_but_for(plan, store, pending.stale)
  claim every id: Text {
    @values_of(id) == if (old @rows).find(id) == gone { none } else { (old self).values_of(id) }
  }

  claim @has_followed(pending.counts_before, old self, old pending.counts_before)
  claim @has_reported(work, old self, old work)

  tallies = @groups.at(@rows.at(gone).group).tallies.keys()
  for done, tally in tallies {
    invariant @can_check(plan, store), @counts_add_up()
    invariant @is_right_but_for(plan, store, pending.stale), identical(@rows, old @rows)
    invariant @has_followed(pending.counts_before, old self, old pending.counts_before)
    invariant every branch: BranchId {
      @checked.has(branch)
        == (is_pair(@rows, @tallies, branch)
          and not (branch.row == gone and tallies[..done].has(branch.tally)))
    }

    invariant @has_reported(work, old self, old work)

    branch = BranchId { tally, row: gone }
    pending.stale.swap_remove(branch)
    @retract(plan, store, branch, edit pending.counts_before, edit work)
  }

  @drop_row(plan, gone)
}

fn Evaluation.drop_row(edit self, plan: Plan<R>, gone: Id<Row>) {
  proved require @is_consistent(plan),
    every branch: BranchId {
      if branch.row == gone { not @checked.has(branch) }
    }

  claim @is_consistent(plan), not @rows.has(gone)
  claim every id: Id<Row> { id == gone or identical(@rows.get(id), (old @rows).get(id)) }
  claim every id: Text {
    @values_of(id) == if (old @rows).find(id) == gone { none } else { (old self).values_of(id) }
  }

  group = @rows.at(gone).group
  _ = @rows.remove(gone)
  @groups.at(group).rows.swap_remove(gone)
  @remove_if_empty(plan, group)
}

fn Evaluation.remove_if_empty(edit self, _plan: Plan<R>, id: Id<Group>) {
  proved require rows_are_grouped(_plan, @rows, @groups),
    tallies_are_grouped(_plan, @tallies, @groups)
  claim rows_are_grouped(_plan, @rows, @groups), tallies_are_grouped(_plan, @tallies, @groups)

  group = @groups.at(id)
  if group.rows.is_empty() and group.tallies.is_empty() { _ = @groups.remove(id) }
}
