// The partial results of one quantifier, and of those inside it, kept up to date as records change.
//
// A *row* holds the fields that the quantifier reads of one record. A *tally* counts the rows that
// meet its condition for one list of arguments, and is shared by all who ask with those. A *branch*
// is the check of one row for one tally, and remembers which inner tallies it read. Rows and
// tallies are in *groups*, by the values that the plan joins them on, and have branches only within
// one.

import idmap { Id, NamedIdMap }
import ./plan { Expr, Operand, Plan, Subject }
import ./records { RecordId, Store }
import ./values { Scalar, Value, text_of }

internal type Evaluation<R: Owned + Copy> {
  rows: NamedIdMap<Text, Row> = NamedIdMap.new(),  // By id. Only records that pass the filters.
  tallies: NamedIdMap<List<Value>, Tally> = NamedIdMap.new(),  // By their arguments.
  groups: NamedIdMap<List<Value>, Group> = NamedIdMap.new(),
  branches: Map<BranchId, Branch> = Map(),  // Leaves out those that don't match and read nothing.
  unread: List<Id<Tally>> = [],  // Tallies that lost their last reader since the last sweep.
  inner: List<Evaluation<R>>,
}

type Row { group: Id<Group>, values: List<Value> }

// The readers are branches of the enclosing quantifier.
type Tally { group: Id<Group>, count: Int = 0, readers: Set<BranchId> = Set() }

type Group { rows: Set<Id<Row>> = Set(), tallies: Set<Id<Tally>> = Set() }

type BranchId { tally: Id<Tally>, row: Id<Row> }
type Branch { matches: Bool, reads: List<Read> }
type Read { inner: Int, tally: Id<Tally> }

// What an update did.
internal data Work {
  // How many more branches than before find each list of records in violation.
  violations: Map<List<RecordId>, Int> = Map(),
  checks: Int = 0,
}

// Evaluates a clause for all the records in the store, which `everything` lists.
internal fn Evaluation.start(
  plan: Plan<R>,
  store: Store<R>,
  everything: [RecordId],
  edit work: Work,
) -> Evaluation<R> {
  var root = Evaluation<R>.empty(plan)
  _ = root.propagate(plan, store, everything, edit work)

  // The outermost plan has one branch, whose tally no sweep reaches.
  _ = root.add_row(plan, "", [])
  _ = root.tally_for(plan, [], edit work)
  root
}

fn Evaluation.empty(plan: Plan<R>) -> Evaluation<R> {
  Evaluation { inner: plan.inner.map(inner => Evaluation<R>.empty(inner)) }
}

// Catches up with the store, in which only the `touched` records have changed.
internal fn Evaluation.update(
  edit self,
  plan: Plan<R>,
  store: Store<R>,
  touched: [RecordId],
  edit work: Work,
) {
  _ = @propagate(plan, store, touched, edit work)
  @sweep(plan, edit work)
}

// What's left to do in one quantifier's part of an update.
type Pending { stale: Set<BranchId> = Set(), counts_before: Map<Id<Tally>, Int> = Map() }

// Returns the enclosing quantifier's branches that read an answer which has now changed. Inner
// quantifiers go first, so a check never reads an answer that's out of date.
fn Evaluation.propagate(
  edit self,
  plan: Plan<R>,
  store: Store<R>,
  touched: [RecordId],
  edit work: Work,
) -> List<BranchId> {
  var pending = Pending {}
  for i, inner in plan.inner {
    pending.stale.extend(@inner[i].propagate(inner, store, touched, edit work))
  }

  for target in touched {
    if plan.collection != target.collection { continue }
    @update_row(plan, target.id, store.get(target), edit pending, edit work)
  }

  for branch in pending.stale {
    @recount(branch, @check(plan, branch, edit work), edit pending.counts_before)
  }

  var readers = List<BranchId>()
  for id, before in pending.counts_before {
    tally = @tallies.at(id)
    if plan.question.answer(tally.count) != plan.question.answer(before) {
      for reader in tally.readers { readers.push(reader) }
    }
  }

  readers
}

// Replaces a record's row and checks it, if the fields that the plan reads have changed.
fn Evaluation.update_row(
  edit self,
  plan: Plan<R>,
  record_id: Str,
  record: read R?,
  edit pending: Pending,
  edit work: Work,
) {
  values = record.map(found => plan.columns.map(field => field.read(record_id, found)))
  if @rows.find(record_id) is some(row) {
    if values == @rows.at(row).values { return }
    @remove_row(plan, row, edit pending, edit work)
  }

  columns = values else return
  if not @passes_filters(plan, columns, edit work) { return }
  row = @add_row(plan, record_id, columns)
  for tally in @groups.at(@rows.at(row).group).tallies.keys() {
    branch = BranchId { tally, row }
    @recount(branch, @check(plan, branch, edit work), edit pending.counts_before)
  }
}

fn Evaluation.passes_filters(edit self, plan: Plan<R>, columns: [Value], edit work: Work) -> Bool {
  var reads = List<Read>()  // This stays empty, since a filter asks nothing.
  inputs = Inputs { arguments: [], columns }
  all_hold(plan.filters, inputs, plan.inner, edit @inner, edit reads, edit work)
}

fn Evaluation.add_row(
  edit self,
  plan: Plan<R>,
  record_id: Str,
  take values: List<Value>,
) -> Id<Row> {
  group = @groups.find_or_add_by(plan.joins.map(join => values[join.column]), _ => Group {})
  row = @rows.add(record_id, Row { group, values }) else panic("its old row is gone")
  @groups.at(group).rows.add(row)
  row
}

fn Evaluation.remove_row(
  edit self,
  plan: Plan<R>,
  row: Id<Row>,
  edit pending: Pending,
  edit work: Work,
) {
  group = @rows.at(row).group
  for tally in @groups.at(group).tallies.keys() {
    branch = BranchId { tally, row }
    pending.stale.swap_remove(branch)
    difference = if keeps_branches(plan) {
      @forget(plan, branch, edit work)
    } else {
      -@check(plan, branch, edit work)
    }

    @recount(branch, difference, edit pending.counts_before)
  }

  _ = @rows.remove(row)
  @groups.at(group).rows.swap_remove(row)
  @remove_if_empty(group)
}

fn Evaluation.remove_if_empty(edit self, id: Id<Group>) {
  group = @groups.at(id)
  if group.rows.is_empty() and group.tallies.is_empty() { _ = @groups.remove(id) }
}

fn Evaluation.recount(
  edit self,
  branch: BranchId,
  difference: Int,
  edit counts_before: Map<Id<Tally>, Int>,
) {
  if difference == 0 { return }
  edit tally = @tallies.at(branch.tally)
  _ = counts_before.get_or_insert(branch.tally, tally.count)
  tally.count += difference
}

// Finds the tally for these arguments, or counts a new one.
fn Evaluation.tally_for(
  edit self,
  plan: Plan<R>,
  arguments: List<Value>,
  edit work: Work,
) -> Id<Tally> {
  if @tallies.find(arguments) is some(tally) { return tally }

  group = @groups.find_or_add_by(plan.joins.map(join => arguments[join.argument]), _ => Group {})
  tally = @tallies.add(arguments, Tally { group }) else panic("there was no such tally")
  @groups.at(group).tallies.add(tally)
  for row in @groups.at(group).rows.keys() {
    // allow(may-not-terminate): a check only asks the plans inside its own.
    difference = @check(plan, BranchId { tally, row }, edit work)
    @tallies.at(tally).count += difference
  }

  tally
}

// Evaluates a branch afresh, and returns how much that adds to its tally's count.
fn Evaluation.check(edit self, plan: Plan<R>, branch: BranchId, edit work: Work) -> Int {
  forgotten = @forget(plan, branch, edit work)
  work.checks += 1

  var reads = List<Read>()
  inputs = Inputs {
    arguments: @tallies.name_of(branch.tally),
    columns: @rows.at(branch.row).values,
  }

  matches = all_hold(plan.conditions, inputs, plan.inner, edit @inner, edit reads, edit work)
  for read in reads {
    @inner[read.inner].tallies.at(read.tally).readers.add(branch)
  }

  if matches { work.note(plan.subjects, inputs, 1) }
  if keeps_branches(plan) and (matches or not reads.is_empty()) {
    @branches[branch] = Branch { matches, reads }
  }

  forgotten + Int(matches)
}

// A plan that only counts keeps no branches, and checks a row again when it goes. Without a join,
// it could have as many matches as there are pairs of records.
fn keeps_branches<R: Owned>(plan: Plan<R>) -> Bool {
  plan.subjects is not none or not plan.inner.is_empty()
}

// Takes back what a branch found, and returns how much that adds to its tally's count.
fn Evaluation.forget(edit self, plan: Plan<R>, branch: BranchId, edit work: Work) -> Int {
  found = @branches.swap_remove(branch) else return 0
  for read in found.reads { @inner[read.inner].remove_reader(read.tally, branch) }
  if not found.matches { return 0 }

  inputs = Inputs {
    arguments: @tallies.name_of(branch.tally),
    columns: @rows.at(branch.row).values,
  }

  work.note(plan.subjects, inputs, -1)
  -1
}

fn Evaluation.remove_reader(edit self, tally: Id<Tally>, reader: BranchId) {
  edit readers = @tallies.at(tally).readers
  readers.swap_remove(reader)
  if readers.is_empty() { @unread.push(tally) }
}

// Drops the tallies that nothing reads. This waits until the end of an update, since a branch
// that's rechecked usually reads the same tally again, and counting it anew could be slow.
fn Evaluation.sweep(edit self, plan: Plan<R>, edit work: Work) {
  for tally in replace(edit @unread, []) {
    if @tallies.get(tally)?.readers.is_empty() != true { continue }
    group = @tallies.at(tally).group
    if keeps_branches(plan) {
      for row in @groups.at(group).rows.keys() {
        _ = @forget(plan, BranchId { tally, row }, edit work)
      }
    }

    _ = @tallies.remove(tally)
    @groups.at(group).tallies.swap_remove(tally)
    @remove_if_empty(group)
  }

  for i, inner in plan.inner { @inner[i].sweep(inner, edit work) }
}

// What one branch is checked on.
type Inputs { arguments: [Value], columns: [Value] }

fn Inputs.get(self, operand: Operand) -> read Value {
  match operand {
    :column(i) => @columns[i]
    :argument(i) => @arguments[i]
  }
}

// This has to stop at the first part that's false. A tally that finds violations reports them for
// as long as it's read, so it may only be read once the conditions before it have held.
fn all_hold<R: Owned + Copy>(
  parts: [Expr],
  inputs: Inputs,
  plans: [Plan<R>],
  edit inner: [Evaluation<R>],
  edit reads: List<Read>,
  edit work: Work,
) -> Bool {
  parts.all(
    part => Bool.from_value(evaluate(part, inputs, plans, edit inner, edit reads, edit work))
  )
}

fn evaluate<R: Owned + Copy>(
  expr: Expr,
  inputs: Inputs,
  plans: [Plan<R>],
  edit inner: [Evaluation<R>],
  edit reads: List<Read>,
  edit work: Work,
) -> Value {
  match expr {
    :constant(value) => value
    :operand(operand) => inputs.get(operand)
    :negation(part) => {
      :flag(not Bool.from_value(evaluate(part, inputs, plans, edit inner, edit reads, edit work)))
    }
    :conjunction(parts) => :flag(all_hold(parts, inputs, plans, edit inner, edit reads, edit work))
    :binary(operator, left, right) => {
      a = evaluate(left, inputs, plans, edit inner, edit reads, edit work)
      b = evaluate(right, inputs, plans, edit inner, edit reads, edit work)
      operator.apply(a, b)
    }

    :ask(i, operands) => {
      id = inner[i].tally_for(plans[i], operands.map(operand => inputs.get(operand)), edit work)
      reads.push(Read { inner: i, tally: id })
      plans[i].question.answer(inner[i].tallies.at(id).count)
    }
  }
}

fn Work.note(edit self, subjects: List<Subject>?, inputs: Inputs, difference: Int) {
  records = (subjects else return).map(subject => {
    RecordId { collection: subject.collection, id: text_of(inputs.get(subject.id)) }
  })

  @violations.get_or_insert(records, 0) += difference
}
