// The partial results of one quantifier, and of those inside it, kept up to date as records change.
//
// A *row* holds the fields that the quantifier reads of one record. A *tally* counts the rows that
// meet its condition for one list of arguments, and is shared by all who ask with those. A *branch*
// is the check of one row for one tally, and remembers which inner tallies it read. Rows and
// tallies are in *groups*, by the values that the plan joins them on, and have branches only within
// one.

part invariants, proofs/counts, proofs/violations

import idmap { Id, NamedIdMap }
import ./plan { Expr, Operand, Plan, Subject }
import ./records { RecordId, Store }
import ./tallying {
  Scene, answer, candidates, count_among, counts, depth, filtering, finds, finds_at,
  leads_by_asking, named, row, row_key, same_answers, scene, tally_key,
}
import ./values { Scalar, Value, text_of }

internal type Evaluation<R: Owned + Copy> {
  rows: NamedIdMap<Text, Row> = NamedIdMap.new(),  // By id. Only records that pass the filters.
  tallies: NamedIdMap<List<Value>, Tally> = NamedIdMap.new(),  // By their arguments.
  groups: NamedIdMap<List<Value>, Group> = NamedIdMap.new(),
  branches: Map<BranchId, Branch> = Map(),  // Leaves out those that don't match and read nothing.
  unread: List<Id<Tally>> = [],  // Tallies that lost their last reader since the last sweep.
  inner: List<Evaluation<R>>,
  checked: ProofOnly<Checked> = proof_only(SpecMap()),
}

type Row { group: Id<Group>, values: List<Value> }

// The readers are branches of the enclosing quantifier.
type Tally { group: Id<Group>, count: Int = 0, readers: Set<BranchId> = Set() }

type Group { rows: Set<Id<Row>> = Set(), tallies: Set<Id<Tally>> = Set() }

type BranchId { tally: Id<Tally>, row: Id<Row> }
type Branch { matches: Bool, reads: List<Read> }
type Read { inner: Int, tally: Id<Tally> }

// What an update did.
internal data Work {
  // How many more branches than before find each list of records in violation.
  violations: Map<List<RecordId>, Int> = Map(),
  checks: Int = 0,
}

// Stands in for the reader of the outermost tally, and of a filter, neither of which is a branch.
const nobody = BranchId { tally: Id.from_number(0), row: Id.from_number(0) }

// Evaluates a clause for all the records in the store, which `everything` lists.
internal fn Evaluation.start(
  plan: Plan<R>,
  store: Store<R>,
  everything: [RecordId],
  edit work: Work,
) -> Evaluation<R> {
  proved require store.differs_only_in(everything, Store<R>.new())
  claim result.is_settled(plan, store)
  claim every records: List<RecordId> {
    result.reported(records) == work.net(records) - (old work).net(records)
  }

  var root = Evaluation<R>.empty(plan)
  _ = root.propagate(plan, proof_only(Store<R>.new()), store, everything, edit work)
  _ = root.ask(plan, [], Asker { branch: nobody, store: proof_only(store) }, edit work)
  root.sweep(plan, proof_only(store), edit work)
  root
}

fn Evaluation.empty(plan: Plan<R>) -> Evaluation<R> {
  claim result.is_current(plan, Store<R>.new())
  claim every id: Id<Tally> { not result.tallies.has(id) }
  claim every records: List<RecordId> { result.reported(records) == 0 }

  var inner = List<Evaluation<R>>()
  for i, part in plan.inner {
    invariant inner.size == i
    invariant every j in 0..i { inner[j].is_current(plan.inner[j], Store<R>.new()) }
    invariant every j in 0..i {
      every id: Id<Tally> { not inner[j].tallies.has(id) }
    }

    invariant every records: List<RecordId> { reported_by(inner, records) == 0 }

    inner.push(Evaluation<R>.empty(part))
  }

  var fresh = Evaluation { inner }
  prove fresh.is_consistent(plan)
  if plan.collection is none { _ = fresh.add_row(plan, "", []) }
  fresh
}

// Catches up with the store, in which only the `touched` records have changed since `before`.
internal fn Evaluation.update(
  edit self,
  plan: Plan<R>,
  before: ProofOnly<Store<R>>,
  store: Store<R>,
  touched: [RecordId],
  edit work: Work,
) {
  proved require @is_settled(plan, before), store.differs_only_in(touched, before)
  claim @is_settled(plan, store)
  claim @has_reported(work, old self, old work)

  _ = @propagate(plan, before, store, touched, edit work)
  @sweep(plan, proof_only(store), edit work)
}

// What's left to do in one quantifier's part of an update.
type Pending { stale: Set<BranchId>, counts_before: Map<Id<Tally>, Int> = Map() }

// Returns the enclosing quantifier's branches that read an answer which has now changed. Inner
// quantifiers go first, so a check never reads an answer that's out of date.
fn Evaluation.propagate(
  edit self,
  plan: Plan<R>,
  before: ProofOnly<Store<R>>,
  store: Store<R>,
  touched: [RecordId],
  edit work: Work,
) -> List<BranchId> {
  proved require @is_current(plan, before), store.differs_only_in(touched, before)
  claim @is_current(plan, store), @has_same_readers(old self)
  claim every reader in result {
    any given: List<Value> { @read_by(reader, given) is not none }
  }

  claim every reader: BranchId {
    every given: List<Value> {
      if @read_by(reader, given) is not none
          and answer(plan, before, given) != answer(plan, store, given) {
        result.has(reader)
      }
    }
  }

  claim @has_reported(work, old self, old work)

  spec start = self
  var pending = Pending { stale: @propagate_inner(plan, before, store, touched, edit work) }
  @update_rows(plan, before, store, touched, edit pending, edit work)
  @recheck_stale(plan, proof_only(store), edit pending, edit work)
  prove @is_current(plan, store)
  prove every id: Id<Tally> {
    if @tallies.has(id) {
      plan.question.answer(@tallies.at(id).count) == answer(plan, store, @tallies.name_of(id))
        and plan.question.answer(start.tallies.at(id).count)
          == answer(plan, before, @tallies.name_of(id))
    }
  } by {
    count_is_right(self, plan, store, id)
    count_is_right(start, plan, before, id)
  }

  @readers_of_new_answers(plan, pending.counts_before)
}

// Updates the inner quantifiers, and returns the branches of this one that have to be rechecked.
fn Evaluation.propagate_inner(
  edit self,
  plan: Plan<R>,
  before: ProofOnly<Store<R>>,
  store: Store<R>,
  touched: [RecordId],
  edit work: Work,
) -> Set<BranchId> {
  proved require @is_current(plan, before), store.differs_only_in(touched, before)
  claim @is_current_but_for(plan, store, result)
  claim identical(self, Evaluation { ..old self, inner: @inner })
  claim @has_reported(work, old self, old work)

  spec start = self
  var stale = Set<BranchId>()
  for i, inner in plan.inner {
    invariant @inner.size == plan.inner.size
    invariant every j in 0..i { @inner[j].is_current(plan.inner[j], store) }
    invariant every j in i..@inner.size { @inner[j].is_current(plan.inner[j], before) }
    invariant every j in 0..@inner.size { @inner[j].has_same_readers(start.inner[j]) }
    invariant every reader: BranchId {
      if stale.has(reader) { @branches.has(reader) }
    }

    invariant every j in 0..i {
      every reader: BranchId {
        every given: List<Value> {
          if start.inner[j].read_by(reader, given) is not none
              and answer(plan.inner[j], before, given) != answer(plan.inner[j], store, given) {
            stale.has(reader)
          }
        }
      }
    }

    invariant @has_reported(work, old self, old work)

    stale.extend(@inner[i].propagate(inner, before, store, touched, edit work))
  }

  prove every branch: BranchId {
    if not stale.has(branch) { @is_right(plan, store, branch) }
  } by {
    stays_right(plan, before, store, branch, @checked.get(branch), start.inner, @inner)
  }

  stale
}

fn Evaluation.update_rows(
  edit self,
  plan: Plan<R>,
  before: ProofOnly<Store<R>>,
  store: Store<R>,
  touched: [RecordId],
  edit pending: Pending,
  edit work: Work,
) {
  proved require @is_current_but_for(plan, store, pending.stale),
    store.differs_only_in(touched, before)
  proved require every target: RecordId { @columns_of(plan, target) == row(plan, before, target) }
  claim @is_current_but_for(plan, store, pending.stale)
  claim every target: RecordId { @columns_of(plan, target) == row(plan, store, target) }
  claim @has_followed(pending.counts_before, old self, old pending.counts_before)
  claim @has_reported(work, old self, old work)

  for done, target in touched {
    invariant @is_current_but_for(plan, store, pending.stale)
    invariant @has_followed(pending.counts_before, old self, old pending.counts_before)
    invariant every other: RecordId {
      @columns_of(plan, other)
        == if touched[..done].has(other) {
          row(plan, store, other)
        } else {
          row(plan, before, other)
        }
    }

    invariant @has_reported(work, old self, old work)

    if plan.collection != target.collection { continue }
    @update_row(plan, store, target, edit pending, edit work)
  }
}

fn Evaluation.recheck_stale(
  edit self,
  plan: Plan<R>,
  store: ProofOnly<Store<R>>,
  edit pending: Pending,
  edit work: Work,
) {
  proved require @is_current_but_for(plan, store, pending.stale)
  claim @is_consistent(plan),
    are_current(@inner, plan.inner, store),
    @counts_add_up(),
    @has_checked_every_pair()
  claim every branch: BranchId { @is_right(plan, store, branch) }
  claim @has_followed(pending.counts_before, old self, old pending.counts_before)
  claim identical(@rows, old @rows)
  claim @has_reported(work, old self, old work)

  for branch in pending.stale {
    invariant @is_consistent(plan),
      are_current(@inner, plan.inner, store),
      @counts_add_up(),
      @has_checked_every_pair()
    invariant every other: BranchId { _rest.has(other) or @is_right(plan, store, other) }
    invariant every other: BranchId {
      if pending.stale.has(other) { is_pair(@rows, @tallies, other) }
    }

    invariant @has_followed(pending.counts_before, old self, old pending.counts_before)
    invariant identical(@rows, old @rows)
    invariant @has_reported(work, old self, old work)

    @recheck(plan, store, branch, edit pending.counts_before, edit work)
  }
}

fn Evaluation.readers_of_new_answers(
  self,
  plan: Plan<R>,
  counts_before: Map<Id<Tally>, Int>,
) -> List<BranchId> {
  claim every reader in result {
    any given: List<Value> { @read_by(reader, given) is not none }
  }

  claim every reader: BranchId {
    every given: List<Value> {
      if @read_by(reader, given) is some(id)
          and counts_before.get(id) is some(before)
          and @tallies.get(id) is some(tally)
          and plan.question.answer(tally.count) != plan.question.answer(before) {
        result.has(reader)
      }
    }
  }

  var readers = List<BranchId>()
  for id, before in counts_before {
    invariant every done, count in counts_before {
      if not _rest.has(done)
          and @tallies.get(done) is some(counted)
          and plan.question.answer(counted.count) != plan.question.answer(count) {
        every reader: BranchId {
          if counted.readers.has(reader) { readers.has(reader) }
        }
      }
    }

    tally = @tallies.at(id)
    if plan.question.answer(tally.count) != plan.question.answer(before) {
      prove every reader: BranchId {
        if tally.readers.has(reader) { @read_by(reader, @tallies.name_of(id)) == id }
      }

      spec earlier = readers
      for reader in tally.readers {
        invariant every other: BranchId {
          readers.has(other)
            == (earlier.has(other) or (tally.readers.has(other) and not _rest.has(other)))
        }

        readers.push(reader)
      }
    }
  }

  readers
}

// Replaces a record's row and checks it, if the fields that the plan reads have changed.
fn Evaluation.update_row(
  edit self,
  plan: Plan<R>,
  store: Store<R>,
  target: RecordId,
  edit pending: Pending,
  edit work: Work,
) {
  proved require @is_current_but_for(plan, store, pending.stale),
    plan.collection == target.collection
  proved require if @columns_of(plan, target) is some(columns) {
    filtering<R>(columns).all_hold(plan.filters)
  }

  claim @is_current_but_for(plan, store, pending.stale)
  claim @columns_of(plan, target) == row(plan, store, target)
  claim every other: RecordId {
    other == target or @columns_of(plan, other) == (old self).columns_of(plan, other)
  }

  claim @has_followed(pending.counts_before, old self, old pending.counts_before)
  claim @has_reported(work, old self, old work)

  values = store.get(target).map(record => read_columns(plan, target, record))
  if @rows.find(target.id) is some(found) {
    if values == @rows.at(found).values { return }
    @remove_row(plan, proof_only(store), found, edit pending, edit work)
  }

  columns = values else return
  if not passes_filters(plan, columns, edit work) { return }
  @insert_row(plan, proof_only(store), target.id, columns, edit pending, edit work)
}

fn read_columns<R: Owned + Copy>(plan: Plan<R>, target: RecordId, record: R) -> List<Value> {
  claim result == plan.columns.map(field => field.value_in(target, record))

  plan.columns.map(field => field.read(target.id, record))
}

fn passes_filters<R: Owned + Copy>(plan: Plan<R>, columns: [Value], edit work: Work) -> Bool {
  claim result == filtering<R>(columns).all_hold(plan.filters)
  claim every records: List<RecordId> { work.net(records) == (old work).net(records) }

  // These stay empty, since a filter asks nothing.
  var inner = List<Evaluation<R>>(), reads = List<Read>()
  asker = Asker<R> { branch: nobody, store: proof_only(Store<R>.new()) }
  all_hold(
    plan.filters,
    Inputs { arguments: [], columns },
    asker,
    [],
    edit inner,
    edit reads,
    edit work,
  )
}

// Adds a row, and checks it for each tally of its group.
fn Evaluation.insert_row(
  edit self,
  plan: Plan<R>,
  store: ProofOnly<Store<R>>,
  record_id: Str,
  take values: List<Value>,
  edit pending: Pending,
  edit work: Work,
) {
  proved require @is_current_but_for(plan, store, pending.stale)
  claim @is_current_but_for(plan, store, pending.stale)
  claim @values_of(record_id) == values
  claim every other: Text {
    other == record_id or @values_of(other) == (old self).values_of(other)
  }

  claim @has_followed(pending.counts_before, old self, old pending.counts_before)
  claim @has_reported(work, old self, old work)

  added = @add_row(plan, record_id, values)
  spec rows = @rows
  tallies = @groups.at(@rows.at(added).group).tallies.keys()
  for done, tally in tallies {
    invariant @is_consistent(plan), are_current(@inner, plan.inner, store), @counts_add_up()
    invariant @is_right_but_for(plan, store, pending.stale), identical(@rows, rows)
    invariant @has_followed(pending.counts_before, old self, old pending.counts_before)
    invariant every branch: BranchId {
      @checked.has(branch)
        == (is_pair(@rows, @tallies, branch)
          and not (branch.row == added and tallies[done..].has(branch.tally)))
    }

    invariant @has_reported(work, old self, old work)

    @recheck(plan, store, BranchId { tally, row: added }, edit pending.counts_before, edit work)
  }
}

fn Evaluation.add_row(
  edit self,
  plan: Plan<R>,
  record_id: Str,
  take values: List<Value>,
) -> Id<Row> {
  proved require @is_consistent(plan)
  claim @is_consistent(plan), @rows.has(result), not (old @rows).has(result)
  claim every id: Id<Row> {
    id == result or identical(@rows.get(id), (old @rows).get(id))
  }

  claim @values_of(record_id) == values
  claim every other: Text {
    other == record_id or @values_of(other) == (old self).values_of(other)
  }

  key = plan.joins.map(join => values[join.column])
  prove key == row_key(plan, values)
  group = @group_for(plan, key)
  added = @rows.add(record_id, Row { group, values }) else panic("its old row is gone")
  @groups.at(group).rows.add(added)
  added
}

fn Evaluation.group_for(edit self, _plan: Plan<R>, key: List<Value>) -> Id<Group> {
  proved require @is_consistent(_plan)
  claim @is_consistent(_plan), @groups.has(result) and @groups.name_of(result) == key

  @groups.find_or_add_by(key, _ => Group {})
}

// Takes back what a row counted for, and removes it.
fn Evaluation.remove_row(
  edit self,
  plan: Plan<R>,
  store: ProofOnly<Store<R>>,
  gone: Id<Row>,
  edit pending: Pending,
  edit work: Work,
) {
  proved require @is_current_but_for(plan, store, pending.stale), @rows.has(gone)
  claim @is_current_but_for(plan, store, pending.stale)
  claim every id: Text {
    @values_of(id) == if (old @rows).find(id) == gone { none } else { (old self).values_of(id) }
  }

  claim @has_followed(pending.counts_before, old self, old pending.counts_before)
  claim @has_reported(work, old self, old work)

  tallies = @groups.at(@rows.at(gone).group).tallies.keys()
  for done, tally in tallies {
    invariant @is_consistent(plan), are_current(@inner, plan.inner, store), @counts_add_up()
    invariant @is_right_but_for(plan, store, pending.stale), identical(@rows, old @rows)
    invariant @has_followed(pending.counts_before, old self, old pending.counts_before)
    invariant every branch: BranchId {
      @checked.has(branch)
        == (is_pair(@rows, @tallies, branch)
          and not (branch.row == gone and tallies[..done].has(branch.tally)))
    }

    invariant @has_reported(work, old self, old work)

    branch = BranchId { tally, row: gone }
    pending.stale.swap_remove(branch)
    @retract(plan, store, branch, edit pending.counts_before, edit work)
  }

  @drop_row(plan, gone)
}

fn Evaluation.drop_row(edit self, plan: Plan<R>, gone: Id<Row>) {
  proved require @is_consistent(plan),
    every branch: BranchId {
      if branch.row == gone { not @checked.has(branch) }
    }

  claim @is_consistent(plan), not @rows.has(gone)
  claim every id: Id<Row> { id == gone or identical(@rows.get(id), (old @rows).get(id)) }
  claim every id: Text {
    @values_of(id) == if (old @rows).find(id) == gone { none } else { (old self).values_of(id) }
  }

  group = @rows.at(gone).group
  _ = @rows.remove(gone)
  @groups.at(group).rows.swap_remove(gone)
  @remove_if_empty(plan, group)
}

fn Evaluation.remove_if_empty(edit self, _plan: Plan<R>, id: Id<Group>) {
  proved require rows_are_grouped(_plan, @rows, @groups),
    tallies_are_grouped(_plan, @tallies, @groups)
  claim rows_are_grouped(_plan, @rows, @groups), tallies_are_grouped(_plan, @tallies, @groups)

  group = @groups.at(id)
  if group.rows.is_empty() and group.tallies.is_empty() { _ = @groups.remove(id) }
}

// Checks a branch, and brings its tally's count into line.
fn Evaluation.recheck(
  edit self,
  plan: Plan<R>,
  store: ProofOnly<Store<R>>,
  branch: BranchId,
  edit counts_before: Map<Id<Tally>, Int>,
  edit work: Work,
) {
  proved require @is_consistent(plan), are_current(@inner, plan.inner, store), @counts_add_up()
  proved require is_pair(@rows, @tallies, branch), keeps_branches(plan) or not @checked.has(branch)
  claim @is_consistent(plan), are_current(@inner, plan.inner, store), @counts_add_up()
  claim @checked.has(branch), @changed_only(branch, plan, store, old self)
  claim @has_followed(counts_before, old self, old counts_before)
  claim @has_reported(work, old self, old work)

  difference = @check(plan, store, branch, edit work)
  @recount(plan, branch, difference, edit counts_before)
}

// Takes back a branch's share of its tally's count.
fn Evaluation.retract(
  edit self,
  plan: Plan<R>,
  store: ProofOnly<Store<R>>,
  branch: BranchId,
  edit counts_before: Map<Id<Tally>, Int>,
  edit work: Work,
) {
  proved require @is_consistent(plan), are_current(@inner, plan.inner, store), @counts_add_up()
  proved require @checked.has(branch), keeps_branches(plan) or @is_right(plan, store, branch)
  claim @is_consistent(plan), are_current(@inner, plan.inner, store), @counts_add_up()
  claim not @checked.has(branch), @changed_only(branch, plan, store, old self)
  claim @has_followed(counts_before, old self, old counts_before)
  claim @has_reported(work, old self, old work)

  found_again = if keeps_branches(plan) { 0 } else { @check(plan, store, branch, edit work) }
  difference = @forget(plan, store, branch, edit work) - found_again
  @recount(plan, branch, difference, edit counts_before)
}

fn Evaluation.recount(
  edit self,
  plan: Plan<R>,
  branch: BranchId,
  difference: Int,
  edit counts_before: Map<Id<Tally>, Int>,
) {
  proved require @is_consistent(plan)
  claim @is_consistent(plan), @has_followed(counts_before, old self, old counts_before)
  claim every id: Id<Tally> {
    if @tallies.has(id) and (old @tallies).has(id) {
      @tallies.at(id).count
        == (old @tallies).at(id).count + if id == branch.tally { difference } else { 0 }
    }
  }

  if difference == 0 { return }
  count = @tallies.at(branch.tally).count
  _ = counts_before.get_or_insert(branch.tally, count)
  @set_count(plan, branch.tally, count + difference)
}

fn Evaluation.set_count(edit self, _plan: Plan<R>, tally: Id<Tally>, count: Int) {
  proved require @is_consistent(_plan)
  claim @is_consistent(_plan),
    differ_only_in_counts(@tallies, old @tallies),
    @has_same_readers(old self)
  claim every id: Id<Tally> {
    if @tallies.has(id) and (old @tallies).has(id) {
      @tallies.at(id).count == if id == tally { count } else { (old @tallies).at(id).count }
    }
  }

  @tallies.at(tally).count = count
}

// The branch that's asking, and the store that the answers are for.
type Asker<R: Owned + Copy> { branch: BranchId, store: ProofOnly<Store<R>> }

// Finds the tally for these arguments, or counts a new one, and makes the asker one of its readers.
fn Evaluation.ask(
  edit self,
  plan: Plan<R>,
  arguments: List<Value>,
  asker: Asker<R>,
  edit work: Work,
) -> Id<Tally> {
  proved require @is_current(plan, asker.store)
  claim @is_current(plan, asker.store), @has_new_reader(asker.branch, arguments, result, old self)
  claim @tallies.has(result) and @tallies.name_of(result) == arguments
  claim @has_reported(work, old self, old work)

  if @tallies.find(arguments) is some(tally) {
    @add_reader(plan, tally, asker.branch)
    return tally
  }

  tally = @add_tally(plan, arguments, asker.branch)
  @count_afresh(plan, asker.store, tally, edit work)
  tally
}

fn Evaluation.add_reader(edit self, _plan: Plan<R>, tally: Id<Tally>, reader: BranchId) {
  proved require @is_consistent(_plan), @tallies.has(tally)
  claim @is_consistent(_plan), differ_only_in_readers(@tallies, old @tallies)
  claim @has_new_reader(reader, (old @tallies).name_of(tally), tally, old self)

  @tallies.at(tally).readers.add(reader)
}

fn Evaluation.add_tally(
  edit self,
  plan: Plan<R>,
  arguments: List<Value>,
  reader: BranchId,
) -> Id<Tally> {
  proved require @is_consistent(plan)
  claim @is_consistent(plan), @has_new_reader(reader, arguments, result, old self)
  claim not (old @tallies).has(result)
    and @tallies.has(result)
    and @tallies.name_of(result) == arguments
  claim every id: Id<Tally> {
    id == result or identical(@tallies.get(id), (old @tallies).get(id))
  }

  key = plan.joins.map(join => arguments[join.argument])
  prove key == tally_key(plan, arguments)
  group = @group_for(plan, key)
  var readers = Set<BranchId>()
  readers.add(reader)
  tally = @tallies.add(arguments, Tally { group, readers }) else panic("there was no such tally")
  @groups.at(group).tallies.add(tally)
  prove every id: Id<Tally> {
    if (old @tallies).has(id) {
      identical(@tallies.get(id), (old @tallies).get(id))
        and @tallies.name_of(id) == (old @tallies).name_of(id)
    }
  }

  prove every given: List<Value> {
    @tallies.find(given) == if given == arguments { tally } else { (old @tallies).find(given) }
  }

  tally
}

// Checks each row of a new tally's group.
fn Evaluation.count_afresh(
  edit self,
  plan: Plan<R>,
  store: ProofOnly<Store<R>>,
  tally: Id<Tally>,
  edit work: Work,
) {
  proved require @is_consistent(plan), are_current(@inner, plan.inner, store), @tallies.has(tally)
  proved require every branch: BranchId { @is_right(plan, store, branch) }
  proved require every branch: BranchId {
    @checked.has(branch) == (is_pair(@rows, @tallies, branch) and branch.tally != tally)
  }

  proved require every id: Id<Tally> {
    if @tallies.has(id) and id != tally { @tallies.at(id).count == matches_for(@checked, id) }
  }

  claim @is_consistent(plan),
    are_current(@inner, plan.inner, store),
    @counts_add_up(),
    @has_checked_every_pair()
  claim every branch: BranchId { @is_right(plan, store, branch) }
  claim identical(@rows, old @rows),
    differ_only_in_counts(@tallies, old @tallies),
    @has_same_readers(old self)
  claim @has_reported(work, old self, old work)

  rows = @groups.at(@tallies.at(tally).group).rows.keys()
  var count = 0
  proof no_matches(@checked, tally)
  for done, each_row in rows {
    invariant @is_consistent(plan), are_current(@inner, plan.inner, store)
    invariant identical(@rows, old @rows), identical(@tallies, old @tallies)
    invariant every branch: BranchId { @is_right(plan, store, branch) }
    invariant every id: Id<Tally> {
      matches_for(@checked, id) == if id == tally { count } else { matches_for(old @checked, id) }
    }

    invariant every branch: BranchId {
      @checked.has(branch)
        == (is_pair(@rows, @tallies, branch)
          and not (branch.tally == tally and rows[done..].has(branch.row)))
    }

    invariant @has_reported(work, old self, old work)

    // allow(may-not-terminate): a check only asks the plans inside its own.
    count += @check(plan, store, BranchId { tally, row: each_row }, edit work)
  }

  @set_count(plan, tally, count)
}

// Evaluates a branch afresh, and returns how much that adds to its tally's count.
fn Evaluation.check(
  edit self,
  plan: Plan<R>,
  store: ProofOnly<Store<R>>,
  branch: BranchId,
  edit work: Work,
) -> Int {
  proved require @is_consistent(plan),
    are_current(@inner, plan.inner, store),
    is_pair(@rows, @tallies, branch)
  claim @is_consistent(plan),
    are_current(@inner, plan.inner, store),
    identical(@tallies, old @tallies)
  claim @checked.has(branch),
    @changed_only(branch, plan, store, old self),
    differs_only_at(branch, @checked, old @checked)
  claim result
    == Int(matched(@checked, branch)) - Int(keeps_branches(plan) and matched(old @checked, branch))
  claim @has_reported(work, old self, old work)

  forgotten = @forget(plan, store, branch, edit work)
  work.checks += 1

  var reads = List<Read>()
  inputs = Inputs {
    arguments: @tallies.name_of(branch.tally),
    columns: @rows.at(branch.row).values,
  }

  asker = Asker { branch, store }
  matches = all_hold(plan.conditions, inputs, asker, plan.inner, edit @inner, edit reads, edit work)
  if matches { work.note(plan.subjects, inputs, 1) }
  if keeps_branches(plan) and (matches or not reads.is_empty()) {
    @branches[branch] = Branch { matches, reads }
  }

  spec violation = if matches {
    named(plan.subjects, inputs.arguments, inputs.columns)
  } else {
    none
  }

  spec outcome = Outcome {
    arguments: inputs.arguments,
    columns: inputs.columns,
    matches,
    violation,
  }

  proof recording(@checked, branch, outcome)
  @checked = proof_only(@checked.with_entry(branch, outcome))
  proof others_stay_right(plan, store, branch, @inner, old @inner)
  forgotten + Int(matches)
}

// A plan that only counts keeps no branches, and checks a row again when it goes. Without a join,
// it could have as many matches as there are pairs of records.
fn keeps_branches<R: Owned>(plan: Plan<R>) -> Bool {
  plan.subjects is not none or not plan.inner.is_empty()
}

// Takes back what a branch found, and returns how much that adds to its tally's count.
fn Evaluation.forget(
  edit self,
  plan: Plan<R>,
  store: ProofOnly<Store<R>>,
  branch: BranchId,
  edit work: Work,
) -> Int {
  proved require @is_consistent(plan), are_current(@inner, plan.inner, store)
  claim @is_consistent(plan),
    are_current(@inner, plan.inner, store),
    identical(@tallies, old @tallies)
  claim not @checked.has(branch),
    @changed_only(branch, plan, store, old self),
    differs_only_at(branch, @checked, old @checked)
  claim has_same_readers_but(branch, @inner, old @inner)
  claim result == -Int(keeps_branches(plan) and matched(old @checked, branch))
  claim @has_reported(work, old self, old work)

  proof erasing(@checked, branch)
  @checked = proof_only(@checked.without(branch))
  found = @branches.swap_remove(branch) else return 0
  stop_reading(branch, found.reads, plan.inner, store, edit @inner)
  proof others_stay_right(plan, store, branch, @inner, old @inner)
  if not found.matches { return 0 }

  inputs = Inputs {
    arguments: @tallies.name_of(branch.tally),
    columns: @rows.at(branch.row).values,
  }

  work.note(plan.subjects, inputs, -1)
  -1
}

fn stop_reading<R: Owned + Copy>(
  reader: BranchId,
  reads: [Read],
  plans: [Plan<R>],
  store: ProofOnly<Store<R>>,
  edit inner: [Evaluation<R>],
) {
  proved require are_current(inner, plans, store)
  claim are_current(inner, plans, store), has_stopped(reader, reads, inner, old inner)
  claim every records: List<RecordId> {
    reported_by(inner, records) == reported_by(old inner, records)
  }

  for done, read in reads {
    invariant are_current(inner, plans, store), has_stopped(reader, reads[..done], inner, old inner)
    invariant every records: List<RecordId> {
      reported_by(inner, records) == reported_by(old inner, records)
    }

    inner[read.inner].remove_reader(plans[read.inner], store, read.tally, reader)
  }
}

fn Evaluation.remove_reader(
  edit self,
  _plan: Plan<R>,
  _store: ProofOnly<Store<R>>,
  tally: Id<Tally>,
  reader: BranchId,
) {
  proved require @is_current(_plan, _store)
  claim @is_current(_plan, _store)
  claim every other: BranchId {
    every given: List<Value> {
      @read_by(other, given)
        == if other == reader and (old self).read_by(other, given) == tally {
          none
        } else {
          (old self).read_by(other, given)
        }
    }
  }

  claim identical(@inner, old @inner), identical(@checked, old @checked)

  edit readers = @tallies.at(tally).readers
  readers.swap_remove(reader)
  if readers.is_empty() { @unread.push(tally) }
  prove differ_only_in_readers(@tallies, old @tallies)
  prove @is_consistent(_plan)
}

// Drops the tallies that nothing reads. This waits until the end of an update, since a branch
// that's rechecked usually reads the same tally again, and counting it anew could be slow.
fn Evaluation.sweep(edit self, plan: Plan<R>, store: ProofOnly<Store<R>>, edit work: Work) {
  proved require @is_current(plan, store)
  claim @is_current(plan, store), @is_swept(), @has_same_readers(old self)
  claim @has_reported(work, old self, old work)

  while @unread.last() is some(tally) {
    invariant @is_current(plan, store), @has_same_readers(old self)
    invariant @has_reported(work, old self, old work)
    decreases @unread.size

    if @tallies.get(tally)?.readers.is_empty() == true {
      @forget_all(plan, store, tally, edit work)
      @drop_tally(plan, tally)
    }

    _ = @unread.pop()
  }

  spec swept = self
  for i, inner in plan.inner {
    invariant are_current(@inner, plan.inner, store), every j in 0..i { @inner[j].is_swept() }
    invariant every j in 0..@inner.size { @inner[j].has_same_readers(swept.inner[j]) }
    invariant @has_reported(work, old self, old work)

    @inner[i].sweep(inner, store, edit work)
  }
}

fn Evaluation.forget_all(
  edit self,
  plan: Plan<R>,
  store: ProofOnly<Store<R>>,
  tally: Id<Tally>,
  edit work: Work,
) {
  proved require @is_current(plan, store), @tallies.has(tally)
  claim @is_consistent(plan),
    are_current(@inner, plan.inner, store),
    identical(@tallies, old @tallies)
  claim every branch: BranchId { @is_right(plan, store, branch) }
  claim every branch: BranchId {
    @checked.has(branch) == (is_pair(@rows, @tallies, branch) and branch.tally != tally)
  }

  claim every id: Id<Tally> {
    id == tally or matches_for(@checked, id) == matches_for(old @checked, id)
  }

  claim @has_reported(work, old self, old work)

  if not keeps_branches(plan) {
    spec members = @groups.at(@tallies.at(tally).group).rows.keys()
    proof erasing_all(@checked, tally, members)
    @checked = proof_only(without_all(@checked, tally, members))
    return
  }

  rows = @groups.at(@tallies.at(tally).group).rows.keys()
  for done, each_row in rows {
    invariant @is_consistent(plan),
      are_current(@inner, plan.inner, store),
      identical(@tallies, old @tallies)
    invariant every branch: BranchId { @is_right(plan, store, branch) }
    invariant every id: Id<Tally> {
      id == tally or matches_for(@checked, id) == matches_for(old @checked, id)
    }

    invariant every branch: BranchId {
      @checked.has(branch)
        == (is_pair(@rows, @tallies, branch)
          and not (branch.tally == tally and rows[..done].has(branch.row)))
    }

    invariant @has_reported(work, old self, old work)

    _ = @forget(plan, store, BranchId { tally, row: each_row }, edit work)
  }
}

fn Evaluation.drop_tally(edit self, plan: Plan<R>, tally: Id<Tally>) {
  proved require @is_consistent(plan), @tallies.has(tally) and @tallies.at(tally).readers.is_empty()
  proved require every branch: BranchId {
    if branch.tally == tally { not @checked.has(branch) }
  }

  claim @is_consistent(plan), @has_same_readers(old self), not @tallies.has(tally)
  claim every id: Id<Tally> {
    id == tally or identical(@tallies.get(id), (old @tallies).get(id))
  }

  group = @tallies.at(tally).group
  _ = @tallies.remove(tally)
  @groups.at(group).tallies.swap_remove(tally)
  @remove_if_empty(plan, group)
}

// What one branch is checked on.
type Inputs { arguments: [Value], columns: [Value] }

fn Inputs.get(self, operand: Operand) -> read Value {
  match operand {
    :column(i) => @columns[i]
    :argument(i) => @arguments[i]
  }
}

// This has to stop at the first part that's false. A tally that finds violations reports them for
// as long as it's read, so it may only be read once the conditions before it have held.
fn all_hold<R: Owned + Copy>(
  parts: [Expr],
  inputs: Inputs,
  asker: Asker<R>,
  plans: [Plan<R>],
  edit inner: [Evaluation<R>],
  edit reads: List<Read>,
  edit work: Work,
) -> Bool {
  spec here = Scene {
    plans,
    store: asker.store,
    arguments: inputs.arguments,
    columns: inputs.columns,
  }

  proved require are_current(inner, plans, asker.store)
  claim result == here.all_hold(parts), are_current(inner, plans, asker.store)
  claim has_noted(asker.branch, reads, inner, old inner),
    every read in old reads { reads.has(read) }
  claim every i in 0..inner.size {
    every given: List<Value> {
      inner[i].is_read(asker.branch, given)
        == ((old inner)[i].is_read(asker.branch, given) or here.any_asks(parts, i, given))
    }
  }

  claim have_reported(inner, work, old inner, old work)

  for done, part in parts {
    invariant here.all_hold(parts[..done]), are_current(inner, plans, asker.store)
    invariant has_noted(asker.branch, reads, inner, old inner),
      every read in old reads { reads.has(read) }
    invariant every i in 0..inner.size {
      every given: List<Value> {
        inner[i].is_read(asker.branch, given)
          == ((old inner)[i].is_read(asker.branch, given) or here.any_asks(parts[..done], i, given))
      }
    }

    invariant have_reported(inner, work, old inner, old work)

    proof asking_in_turn(here, parts, done)
    value = evaluate(part, inputs, asker, plans, edit inner, edit reads, edit work)
    if not Bool.from_value(value) { return false }
  }

  true
}

fn evaluate<R: Owned + Copy>(
  expr: Expr,
  inputs: Inputs,
  asker: Asker<R>,
  plans: [Plan<R>],
  edit inner: [Evaluation<R>],
  edit reads: List<Read>,
  edit work: Work,
) -> Value {
  spec here = Scene {
    plans,
    store: asker.store,
    arguments: inputs.arguments,
    columns: inputs.columns,
  }

  proved require are_current(inner, plans, asker.store)
  claim result == here.value(expr), are_current(inner, plans, asker.store)
  claim has_noted(asker.branch, reads, inner, old inner),
    every read in old reads { reads.has(read) }
  claim every i in 0..inner.size {
    every given: List<Value> {
      inner[i].is_read(asker.branch, given)
        == ((old inner)[i].is_read(asker.branch, given) or here.asks(expr, i, given))
    }
  }

  claim have_reported(inner, work, old inner, old work)

  match expr {
    :constant(value) => value
    :operand(operand) => inputs.get(operand)
    :negation(part) => {
      :flag(
        not Bool.from_value(evaluate(part, inputs, asker, plans, edit inner, edit reads, edit work))
      )
    }
    :conjunction(parts) =>
      :flag(all_hold(parts, inputs, asker, plans, edit inner, edit reads, edit work))
    :binary(operator, left, right) => {
      a = evaluate(left, inputs, asker, plans, edit inner, edit reads, edit work)
      b = evaluate(right, inputs, asker, plans, edit inner, edit reads, edit work)
      operator.apply(a, b)
    }

    :ask(i, operands) => {
      arguments: List<Value> = operands.map(operand => inputs.get(operand))
      prove arguments == here.pick_all(operands)
      id = inner[i].ask(plans[i], arguments, asker, edit work)
      proof count_is_right(inner[i], plans[i], asker.store, id)
      reads.push(Read { inner: i, tally: id })
      plans[i].question.answer(inner[i].tallies.at(id).count)
    }
  }
}

fn Work.note(edit self, subjects: List<Subject>?, inputs: Inputs, difference: Int) {
  claim every records: List<RecordId> {
    @net(records)
      == (old self).net(records)
        + if named(subjects, inputs.arguments, inputs.columns) == records { difference } else { 0 }
  }

  records = (subjects else return).map(subject => {
    RecordId { collection: subject.collection, id: text_of(inputs.get(subject.id)) }
  })

  prove named(subjects, inputs.arguments, inputs.columns) == records
  @violations.get_or_insert(records, 0) += difference
}
