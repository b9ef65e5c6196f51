// The partial results of one quantifier, and of those inside it, kept up to date as records change.
//
// A *row* holds the fields that the quantifier reads of one record. A *tally* counts the rows that
// meet its condition for one list of arguments, and is shared by all who ask with those. A *branch*
// is the check of one row for one tally, and remembers which inner tallies it read. Rows and
// tallies are in *groups*, by the values that the plan joins them on, and have branches only within
// one.
//
// The claims use the words of evaluation/invariants.stet. A parameter that's ProofOnly, or begins
// with _, is only there for them. `stet doc FILE --code` prints a file without its proofs.

part evaluation/rows, evaluation/tallies, evaluation/branches, evaluation/foresight
part evaluation/invariants, proofs/counts, proofs/violations

import idmap { Id, NamedIdMap }
import ./plan { Expr, Operand, Plan, Subject }
import ./records { RecordId, Store }
import ./route { Route, no_step }
import ./tallying {
  Scene, answer, candidates, count_among, counts, depth, filtering, finds, finds_at,
  leads_by_asking, named, row, row_key, same_answers, scene, tally_key,
}
import ./values { Scalar, Value, text_of }

internal type Evaluation<R: Owned + Copy> {
  rows: NamedIdMap<Text, Row> = NamedIdMap.new(),  // By id. Only records that pass the filters.
  tallies: NamedIdMap<List<Value>, Tally> = NamedIdMap.new(),  // By their arguments.
  groups: NamedIdMap<List<Value>, Group> = NamedIdMap.new(),
  branches: Map<BranchId, Branch> = Map(),  // Leaves out those that don't match and read nothing.
  unread: List<Id<Tally>> = [],  // Tallies that lost their last reader since the last sweep.
  inner: List<Evaluation<R>>,
  route: Route,  // The plan's conditions, for looking ahead.
  checked: ProofOnly<Checked> = proof_only(SpecMap()),
}

type Row { group: Id<Group>, values: List<Value> }

// The readers are branches of the enclosing quantifier.
type Tally { group: Id<Group>, count: Int = 0, readers: Set<BranchId> = Set() }

type Group { rows: Set<Id<Row>> = Set(), tallies: Set<Id<Tally>> = Set() }

type BranchId { tally: Id<Tally>, row: Id<Row> }
type Branch { matches: Bool, reads: List<Read> }
type Read { inner: Int, tally: Id<Tally> }

// What an update did.
internal data Work {
  // How many more branches than before find each list of records in violation.
  violations: Map<List<RecordId>, Int> = Map(),
  checks: Int = 0,
}

// Stands in for the reader of the outermost tally, and of a filter, neither of which is a branch.
const nobody = BranchId { tally: Id.from_number(0), row: Id.from_number(0) }

// Evaluates a clause for all the records in the store, which `everything` lists.
internal fn Evaluation.start(
  plan: Plan<R>,
  store: Store<R>,
  everything: [RecordId],
  edit work: Work,
) -> Evaluation<R> {
  proved require store.differs_only_in(everything, Store<R>.new())
  claim result.is_settled(plan, store)
  claim every records: List<RecordId> {
    result.reported(records) == work.net(records) - (old work).net(records)
  }

  var root = Evaluation<R>.empty(plan)
  delta = Delta { before: proof_only(Store<R>.new()), store, touched: everything }
  _ = root.propagate(plan, delta, Set(), edit work)
  _ = root.ask(plan, [], Asker { branch: nobody, store: proof_only(store) }, edit work)
  root.sweep(plan, proof_only(store), edit work)
  root
}

fn Evaluation.empty(plan: Plan<R>) -> Evaluation<R> {
  claim result.is_current(plan, Store<R>.new())
  claim every id: Id<Tally> { not result.tallies.has(id) }
  claim every records: List<RecordId> { result.reported(records) == 0 }

  var inner = List<Evaluation<R>>()
  for i, part in plan.inner {
    invariant inner.size == i
    invariant every j in 0..i { inner[j].is_current(plan.inner[j], Store<R>.new()) }
    invariant every j in 0..i {
      every id: Id<Tally> { not inner[j].tallies.has(id) }
    }

    invariant every records: List<RecordId> { reported_by(inner, records) == 0 }

    inner.push(Evaluation<R>.empty(part))
  }

  var fresh = Evaluation { inner, route: Route.of(plan.conditions) }
  prove fresh.is_consistent(plan)
  if plan.collection is none { _ = fresh.add_row(plan, "", []) }
  fresh
}

// Catches up with the store, in which only the `touched` records have changed since `before`.
internal fn Evaluation.update(
  edit self,
  plan: Plan<R>,
  before: ProofOnly<Store<R>>,
  store: Store<R>,
  touched: [RecordId],
  edit work: Work,
) {
  proved require @is_settled(plan, before), store.differs_only_in(touched, before)
  claim @is_settled(plan, store)
  claim @has_reported(work, old self, old work)

  _ = @propagate(plan, Delta { before, store, touched }, Set(), edit work)
  @sweep(plan, proof_only(store), edit work)
}

// The store that an update catches up with, and the records that may have changed since `before`.
type Delta<R: Owned + Copy> {
  before: ProofOnly<Store<R>>,
  store: read Store<R>,
  touched: [RecordId],
}

spec fn Delta.is_complete(self) -> Bool { @store.differs_only_in(@touched, @before) }

// Whether a record of the plan's own collection is touched.
fn Delta.touches(self, plan: Plan<R>) -> Bool {
  @touched.any(target => plan.collection == target.collection)
}

// Whether a record that some plan inside this one counts is touched.
fn Delta.reaches_inside(self, plan: Plan<R>) -> Bool {
  plan.inner.any(inner => @touched.any(target => inner.ranges_over(target.collection)))
}

// What's left to do in one quantifier's part of an update.
type Pending { stale: Set<BranchId>, counts_before: Map<Id<Tally>, Int> = Map() }

// Returns the enclosing quantifier's branches that read an answer which has now changed. Inner
// quantifiers go first, so a check never reads an answer that's out of date. The enclosing
// quantifier is `expected` to ask for some new tallies afterwards.
fn Evaluation.propagate(
  edit self,
  plan: Plan<R>,
  delta: Delta<R>,
  take expected: Requests,
  edit work: Work,
) -> List<BranchId> {
  proved require @is_current(plan, delta.before), delta.is_complete()
  claim @is_current(plan, delta.store), @has_same_readers(old self)
  claim every reader in result {
    any given: List<Value> { @read_by(reader, given) is not none }
  }

  claim every reader: BranchId {
    every given: List<Value> {
      if @read_by(reader, given) is not none
          and answer(plan, delta.before, given) != answer(plan, delta.store, given) {
        result.has(reader)
      }
    }
  }

  claim @has_reported(work, old self, old work)

  spec start = self
  var pending = Pending { stale: @propagate_inner(plan, delta, expected, edit work) }
  @update_rows(plan, delta, edit pending, edit work)
  @recheck_stale(plan, proof_only(delta.store), edit pending, edit work)
  prove @is_current(plan, delta.store)
  prove every id: Id<Tally> {
    if @tallies.has(id) {
      plan.question.answer(@tallies.at(id).count) == answer(plan, delta.store, @tallies.name_of(id))
        and plan.question.answer(start.tallies.at(id).count)
          == answer(plan, delta.before, @tallies.name_of(id))
    }
  } by {
    count_is_right(self, plan, delta.store, id)
    count_is_right(start, plan, delta.before, id)
  }

  @readers_of_new_answers(plan, pending.counts_before)
}

// Updates the inner quantifiers, and returns the branches of this one that have to be rechecked.
fn Evaluation.propagate_inner(
  edit self,
  plan: Plan<R>,
  delta: Delta<R>,
  take expected: Requests,
  edit work: Work,
) -> Set<BranchId> {
  proved require @is_current(plan, delta.before), delta.is_complete()
  claim @is_current_but_for(plan, delta.store, result)
  claim identical(self, Evaluation { ..old self, inner: @inner })
  claim @has_reported(work, old self, old work)

  // The innermost quantifiers have nothing to look ahead for.
  if plan.inner.is_empty() {
    prove every branch: BranchId { @is_right(plan, delta.store, branch) } by {
      stays_right(plan, delta.before, delta.store, branch, @checked.get(branch), @inner, @inner)
    }

    return Set()
  }

  spec start = self
  leaving = if delta.reaches_inside(plan) { @leaving_rows(plan, delta) } else { Set<Id<Row>>() }
  var outlook = Outlook { expected, stale: @branches_of(leaving), leaving }
  for i, inner in plan.inner {
    invariant @inner.size == plan.inner.size
    invariant every j in 0..i { @inner[j].is_current(plan.inner[j], delta.store) }
    invariant every j in i..@inner.size { @inner[j].is_current(plan.inner[j], delta.before) }
    invariant every j in 0..@inner.size { @inner[j].has_lost_only(outlook.stale, start.inner[j]) }
    invariant every reader: BranchId {
      if outlook.stale.has(reader) { @branches.has(reader) }
    }

    invariant every j in 0..i {
      every reader: BranchId {
        every given: List<Value> {
          if start.inner[j].read_by(reader, given) is not none
              and answer(plan.inner[j], delta.before, given)
                != answer(plan.inner[j], delta.store, given) {
            outlook.stale.has(reader)
          }
        }
      }
    }

    invariant @has_reported(work, old self, old work)

    requests = @look_ahead(plan, delta, i, edit outlook, edit work)
    outlook.stale.extend(@inner[i].propagate(inner, delta, requests, edit work))
  }

  prove every branch: BranchId {
    if not outlook.stale.has(branch) { @is_right(plan, delta.store, branch) }
  } by {
    stays_right(plan, delta.before, delta.store, branch, @checked.get(branch), start.inner, @inner)
  }

  outlook.stale
}

fn Evaluation.recheck_stale(
  edit self,
  plan: Plan<R>,
  store: ProofOnly<Store<R>>,
  edit pending: Pending,
  edit work: Work,
) {
  proved require @is_current_but_for(plan, store, pending.stale)
  claim @can_check(plan, store), @counts_add_up(), @has_checked_every_pair()
  claim every branch: BranchId { @is_right(plan, store, branch) }
  claim @has_followed(pending.counts_before, old self, old pending.counts_before)
  claim identical(@rows, old @rows)
  claim @has_reported(work, old self, old work)

  for branch in pending.stale {
    // Rechecking one branch never makes another wrong, so one pass is enough.
    invariant every other: BranchId { _rest.has(other) or @is_right(plan, store, other) }

    @recheck(plan, store, branch, edit pending.counts_before, edit work)
  }
}

fn Evaluation.readers_of_new_answers(
  self,
  plan: Plan<R>,
  counts_before: Map<Id<Tally>, Int>,
) -> List<BranchId> {
  claim every reader in result {
    any given: List<Value> { @read_by(reader, given) is not none }
  }

  claim every reader: BranchId {
    every given: List<Value> {
      if @read_by(reader, given) is some(id)
          and counts_before.get(id) is some(before)
          and @tallies.get(id) is some(tally)
          and plan.question.answer(tally.count) != plan.question.answer(before) {
        result.has(reader)
      }
    }
  }

  var readers = List<BranchId>()
  for id, before in counts_before {
    invariant every done, count in counts_before {
      if not _rest.has(done)
          and @tallies.get(done) is some(counted)
          and plan.question.answer(counted.count) != plan.question.answer(count) {
        every reader: BranchId {
          if counted.readers.has(reader) { readers.has(reader) }
        }
      }
    }

    tally = @tallies.at(id)
    if plan.question.answer(tally.count) != plan.question.answer(before) {
      prove every reader: BranchId {
        if tally.readers.has(reader) { @read_by(reader, @tallies.name_of(id)) == id }
      }

      spec earlier = readers
      for reader in tally.readers {
        invariant every other: BranchId {
          readers.has(other)
            == (earlier.has(other) or (tally.readers.has(other) and not _rest.has(other)))
        }

        readers.push(reader)
      }
    }
  }

  readers
}
