// The partial results of one quantifier, and of those inside it, kept up to date as records change.
//
// A *row* holds the fields that the quantifier reads of one record. A *tally* counts the rows that
// meet its condition for one list of arguments, and is shared by all who ask with those. A *branch*
// is the check of one row for one tally, and remembers which inner tallies it read.

import idmap { Id, NamedIdMap }
import ./plan { Expr, Operand, Plan, Subject }
import ./records { RecordId, Store }
import ./values { Scalar, Value, text_of }

internal type Evaluation<R: Owned + Copy> {
  rows: NamedIdMap<Text, Row> = NamedIdMap.new(),  // By the record's id.
  tallies: NamedIdMap<List<Value>, Tally> = NamedIdMap.new(),  // By their arguments.
  branches: Map<BranchId, Branch> = Map(),  // Leaves out those that don't match and read nothing.
  unread: List<Id<Tally>> = [],  // Tallies that lost their last reader since the last sweep.
  inner: List<Evaluation<R>>,
}

type Row { values: List<Value> }

// The readers are branches of the enclosing quantifier.
type Tally { count: Int = 0, readers: Set<BranchId> = Set() }

type BranchId { tally: Id<Tally>, row: Id<Row> }
type Branch { matches: Bool, reads: List<Read> }
type Read { inner: Int, tally: Id<Tally> }

// What an update did.
internal data Work {
  // How many more branches than before find each list of records in violation.
  violations: Map<List<RecordId>, Int> = Map(),
  checks: Int = 0,
}

// Evaluates a clause for all the records in the store, which `everything` lists.
internal fn Evaluation.start(
  plan: Plan<R>,
  store: Store<R>,
  everything: [RecordId],
  edit work: Work,
) -> Evaluation<R> {
  var root = Evaluation<R>.empty(plan)
  _ = root.propagate(plan, store, everything, edit work)

  // The outermost plan has one branch, whose tally no sweep reaches.
  _ = root.rows.add("", Row { values: [] })
  _ = root.tally_for(plan, [], edit work)
  root
}

fn Evaluation.empty(plan: Plan<R>) -> Evaluation<R> {
  Evaluation { inner: plan.inner.map(inner => Evaluation<R>.empty(inner)) }
}

// Catches up with the store, in which only the `touched` records have changed.
internal fn Evaluation.update(
  edit self,
  plan: Plan<R>,
  store: Store<R>,
  touched: [RecordId],
  edit work: Work,
) {
  _ = @propagate(plan, store, touched, edit work)
  @sweep(plan, edit work)
}

// Returns the enclosing quantifier's branches that read an answer which has now changed. Inner
// quantifiers go first, so a check never reads an answer that's out of date.
fn Evaluation.propagate(
  edit self,
  plan: Plan<R>,
  store: Store<R>,
  touched: [RecordId],
  edit work: Work,
) -> List<BranchId> {
  var stale = Set<BranchId>()
  for i, inner in plan.inner {
    stale.extend(@inner[i].propagate(inner, store, touched, edit work))
  }

  var counts_before = Map<Id<Tally>, Int>()
  for target in touched {
    if plan.collection != target.collection { continue }
    values =
      store.get(target).map(record => plan.columns.map(field => field.read(target.id, record)))
    @update_row(plan, target.id, values, edit stale, edit counts_before, edit work)
  }

  for branch in stale {
    @recount(branch, @check(plan, branch, edit work), edit counts_before)
  }

  var readers = List<BranchId>()
  for id, before in counts_before {
    tally = @tallies.at(id)
    if plan.question.answer(tally.count) != plan.question.answer(before) {
      for reader in tally.readers { readers.push(reader) }
    }
  }

  readers
}

// Stores a record's fields, or forgets the record if they're none, and marks its branches as stale.
fn Evaluation.update_row(
  edit self,
  plan: Plan<R>,
  record_id: Str,
  take values: List<Value>?,
  edit stale: Set<BranchId>,
  edit counts_before: Map<Id<Tally>, Int>,
  edit work: Work,
) {
  if @rows.find(record_id) is some(row) {
    if values == @rows.at(row).values { return }
    for tally in @tallies.by_id.ids() {
      branch = BranchId { tally, row }
      stale.swap_remove(branch)
      @recount(branch, @forget(plan, branch, edit work), edit counts_before)
    }

    _ = @rows.remove(row)
  }

  row = @rows.add(record_id, Row { values: values else return }) else panic("its old row is gone")
  for tally in @tallies.by_id.ids() { stale.add(BranchId { tally, row }) }
}

fn Evaluation.recount(
  edit self,
  branch: BranchId,
  difference: Int,
  edit counts_before: Map<Id<Tally>, Int>,
) {
  if difference == 0 { return }
  edit tally = @tallies.at(branch.tally)
  _ = counts_before.get_or_insert(branch.tally, tally.count)
  tally.count += difference
}

// Finds the tally for these arguments, or counts a new one.
fn Evaluation.tally_for(
  edit self,
  plan: Plan<R>,
  arguments: List<Value>,
  edit work: Work,
) -> Id<Tally> {
  if @tallies.find(arguments) is some(tally) { return tally }

  tally = @tallies.add(arguments, Tally {}) else panic("there was no such tally")
  for row in @rows.by_id.ids() {
    difference = @check(plan, BranchId { tally, row }, edit work)
    @tallies.at(tally).count += difference
  }

  tally
}

// Evaluates a branch afresh, and returns how much that adds to its tally's count.
fn Evaluation.check(edit self, plan: Plan<R>, branch: BranchId, edit work: Work) -> Int {
  forgotten = @forget(plan, branch, edit work)
  work.checks += 1

  var reads = List<Read>()
  inputs = Inputs {
    branch,
    arguments: @tallies.name_of(branch.tally),
    columns: @rows.at(branch.row).values,
  }

  matches = Bool.from_value(
    evaluate(plan.condition, inputs, plan.inner, edit @inner, edit reads, edit work)
  )
  if matches { work.note(plan.subjects, inputs, 1) }
  if matches or not reads.is_empty() { @branches[branch] = Branch { matches, reads } }
  forgotten + Int(matches)
}

// Takes back what a branch found, and returns how much that adds to its tally's count.
fn Evaluation.forget(edit self, plan: Plan<R>, branch: BranchId, edit work: Work) -> Int {
  found = @branches.swap_remove(branch) else return 0
  for read in found.reads { @inner[read.inner].remove_reader(read.tally, branch) }
  if not found.matches { return 0 }

  inputs = Inputs {
    branch,
    arguments: @tallies.name_of(branch.tally),
    columns: @rows.at(branch.row).values,
  }

  work.note(plan.subjects, inputs, -1)
  -1
}

fn Evaluation.remove_reader(edit self, tally: Id<Tally>, reader: BranchId) {
  edit readers = @tallies.at(tally).readers
  readers.swap_remove(reader)
  if readers.is_empty() { @unread.push(tally) }
}

// Drops the tallies that nothing reads. This waits until the end of an update, since a branch
// that's rechecked usually reads the same tally again, and counting it anew could be slow.
fn Evaluation.sweep(edit self, plan: Plan<R>, edit work: Work) {
  for tally in replace(edit @unread, []) {
    if @tallies.get(tally)?.readers.is_empty() != true { continue }
    for row in @rows.by_id.ids() { _ = @forget(plan, BranchId { tally, row }, edit work) }
    _ = @tallies.remove(tally)
  }

  for i, inner in plan.inner { @inner[i].sweep(inner, edit work) }
}

// What one branch is checked on.
type Inputs { branch: BranchId, arguments: [Value], columns: [Value] }

fn Inputs.get(self, operand: Operand) -> read Value {
  match operand {
    :column(i) => @columns[i]
    :argument(i) => @arguments[i]
  }
}

fn evaluate<R: Owned + Copy>(
  expr: Expr,
  inputs: Inputs,
  plans: [Plan<R>],
  edit inner: [Evaluation<R>],
  edit reads: List<Read>,
  edit work: Work,
) -> Value {
  match expr {
    :constant(value) => value
    :operand(operand) => inputs.get(operand)
    :negation(part) => {
      :flag(not Bool.from_value(evaluate(part, inputs, plans, edit inner, edit reads, edit work)))
    }

    // This has to stop at the first part that's false. A tally that finds violations reports them
    // for as long as it's read, so it may only be read once the conditions before it have held.
    :conjunction(parts) => :flag(parts.all(part => {
      Bool.from_value(evaluate(part, inputs, plans, edit inner, edit reads, edit work))
    }))

    :binary(operator, left, right) => {
      a = evaluate(left, inputs, plans, edit inner, edit reads, edit work)
      b = evaluate(right, inputs, plans, edit inner, edit reads, edit work)
      operator.apply(a, b)
    }

    :ask(i, operands) => {
      id = inner[i].tally_for(plans[i], operands.map(operand => inputs.get(operand)), edit work)
      reads.push(Read { inner: i, tally: id })
      edit tally = inner[i].tallies.at(id)
      tally.readers.add(inputs.branch)
      plans[i].question.answer(tally.count)
    }
  }
}

fn Work.note(edit self, subjects: List<Subject>?, inputs: Inputs, difference: Int) {
  records = (subjects else return).map(subject => {
    RecordId { collection: subject.collection, id: text_of(inputs.get(subject.id)) }
  })

  @violations.get_or_insert(records, 0) += difference
}
