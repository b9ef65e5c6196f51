// What's true of the partial results. This is only for proofs.

part of evaluation

// What a branch found when it was last checked. Proofs remember this even where the code doesn't.
type Outcome {
  arguments: List<Value>,
  columns: List<Value>,
  matches: Bool,
  violation: List<RecordId>?,
}

// Whether a clause's evaluation is up to date, and holds only what its one question leads to.
internal spec fn Evaluation.is_settled(self, plan: Plan<R>, store: Store<R>) -> Bool {
  @is_current(plan, store) and @is_swept() and every reader: BranchId {
    every given: List<Value> {
      @is_read(reader, given) == (reader == nobody and given.is_empty())
    }
  }
}

spec fn Evaluation.is_swept(self) -> Bool {
  @unread.is_empty() and every inner in @inner { inner.is_swept() }
}

// How many branches, here and in the quantifiers inside, find these records in violation.
internal spec fn Evaluation.reported(self, records: List<RecordId>) -> Int {
  opaque

  found_in(@checked, records) + reported_by(@inner, records)
}

spec fn reported_by<R: Owned + Copy>(inner: [Evaluation<R>], records: List<RecordId>) -> Int {
  inner.sum(each => each.reported(records))
}

spec fn found_in(checked: Checked, records: List<RecordId>) -> Int {
  opaque

  checked.entry_list().count(entry => entry.value.violation == records)
}

spec fn has_found(checked: Checked, branch: BranchId, records: List<RecordId>) -> Bool {
  checked.get(branch) is some(outcome) and outcome.violation == records
}

internal spec fn Work.net(self, records: List<RecordId>) -> Int { @violations.get(records) else 0 }

// Whether the work has taken note of each violation that a branch has found or given up.
internal spec fn Evaluation.has_reported(
  self,
  work: Work,
  before: Evaluation<R>,
  earlier: Work,
) -> Bool {
  every records: List<RecordId> {
    @reported(records) - before.reported(records) == work.net(records) - earlier.net(records)
  }
}

spec fn have_reported<R: Owned + Copy>(
  inner: [Evaluation<R>],
  work: Work,
  before: [Evaluation<R>],
  earlier: Work,
) -> Bool {
  every records: List<RecordId> {
    reported_by(inner, records) - reported_by(before, records)
      == work.net(records) - earlier.net(records)
  }
}

// Every partial result, here and in the quantifiers inside, is what a recheck of the store gives.
internal spec fn Evaluation.is_current(self, plan: Plan<R>, store: Store<R>) -> Bool {
  decreases (depth(plan.inner), 1)

  @is_consistent(plan)
    and are_current(@inner, plan.inner, store)
    and @counts_add_up()
    and @has_checked_every_pair()
    and (every target: RecordId { @columns_of(plan, target) == row(plan, store, target) })
    and every branch: BranchId { @is_right(plan, store, branch) }
}

spec fn are_current<R: Owned + Copy>(
  inner: [Evaluation<R>],
  plans: [Plan<R>],
  store: Store<R>,
) -> Bool {
  decreases (depth(plans), 0)

  inner.size == plans.size and every i in 0..plans.size { inner[i].is_current(plans[i], store) }
}

// The same in the middle of an update, when the rows and the `stale` branches may be out of date.
spec fn Evaluation.is_current_but_for(
  self,
  plan: Plan<R>,
  store: Store<R>,
  stale: Set<BranchId>,
) -> Bool {
  @is_consistent(plan)
    and are_current(@inner, plan.inner, store)
    and @counts_add_up()
    and @has_checked_every_pair()
    and @is_right_but_for(plan, store, stale)
}

spec fn Evaluation.is_right_but_for(
  self,
  plan: Plan<R>,
  store: Store<R>,
  stale: Set<BranchId>,
) -> Bool {
  every branch: BranchId {
    if stale.has(branch) {
      keeps_branches(plan) and @checked.has(branch)
    } else {
      @is_right(plan, store, branch)
    }
  }
}

// What a check needs. The counts may be out of date, since it only reads those of inner plans.
spec fn Evaluation.can_check(self, plan: Plan<R>, store: Store<R>) -> Bool {
  @is_consistent(plan) and are_current(@inner, plan.inner, store)
}

// The parts agree with each other, whatever the store holds.
spec fn Evaluation.is_consistent(self, plan: Plan<R>) -> Bool {
  rows_are_grouped(plan, @rows, @groups)
    and tallies_are_grouped(plan, @tallies, @groups)
    and lists_unread(@tallies, @unread)
    and are_of_pairs(@checked, @rows, @tallies)
    and are_kept(plan, @checked, @branches)
    and name_their_subjects(plan, @checked)
    and list_their_reads(@branches, @inner)
}

type Rows = NamedIdMap<Text, Row>
type Tallies = NamedIdMap<List<Value>, Tally>
type Groups = NamedIdMap<List<Value>, Group>
type Checked = SpecMap<BranchId, Outcome>

// Each row is in the group for its joined values, and no other group has it.
spec fn rows_are_grouped<R: Owned + Copy>(plan: Plan<R>, rows: Rows, groups: Groups) -> Bool {
  opaque

  (every id: Id<Row> {
    if rows.get(id) is some(found) {
      groups.has(found.group)
        and groups.name_of(found.group) == row_key(plan, found.values)
        and groups.at(found.group).rows.has(id)
    }
  })
    and every group: Id<Group> {
      every id: Id<Row> {
        if groups.has(group) and groups.at(group).rows.has(id) {
          rows.has(id) and rows.at(id).group == group
        }
      }
    }
}

spec fn tallies_are_grouped<R: Owned + Copy>(
  plan: Plan<R>,
  tallies: Tallies,
  groups: Groups,
) -> Bool {
  opaque

  (every id: Id<Tally> {
    if tallies.get(id) is some(found) {
      groups.has(found.group)
        and groups.name_of(found.group) == tally_key(plan, tallies.name_of(id))
        and groups.at(found.group).tallies.has(id)
    }
  })
    and every group: Id<Group> {
      every id: Id<Tally> {
        if groups.has(group) and groups.at(group).tallies.has(id) {
          tallies.has(id) and tallies.at(id).group == group
        }
      }
    }
}

// The next sweep will see each tally that has no reader.
spec fn lists_unread(tallies: Tallies, unread: [Id<Tally>]) -> Bool {
  opaque

  every id: Id<Tally> {
    if tallies.has(id) and tallies.at(id).readers.is_empty() { unread.has(id) }
  }
}

// Whether a branch's row and tally exist, and are in one group.
spec fn is_pair(rows: Rows, tallies: Tallies, branch: BranchId) -> Bool {
  tallies.has(branch.tally)
    and rows.has(branch.row)
    and tallies.at(branch.tally).group == rows.at(branch.row).group
}

// Each outcome is for a pair that still exists, and for the values that it has now.
spec fn are_of_pairs(checked: Checked, rows: Rows, tallies: Tallies) -> Bool {
  opaque

  every branch: BranchId {
    if checked.get(branch) is some(outcome) {
      is_pair(rows, tallies, branch)
        and outcome.arguments == tallies.name_of(branch.tally)
        and outcome.columns == rows.at(branch.row).values
    }
  }
}

spec fn Evaluation.has_checked_every_pair(self) -> Bool {
  every branch: BranchId {
    if is_pair(@rows, @tallies, branch) { @checked.has(branch) }
  }
}

// The branches that the code keeps agree with their outcomes, and include all that matched.
spec fn are_kept<R: Owned + Copy>(
  plan: Plan<R>,
  checked: Checked,
  branches: Map<BranchId, Branch>,
) -> Bool {
  opaque

  every branch: BranchId {
    if branches.get(branch) is some(kept) {
      keeps_branches(plan) and checked.has(branch) and kept.matches == matched(checked, branch)
    } else {
      not keeps_branches(plan) or not matched(checked, branch)
    }
  }
}

spec fn name_their_subjects<R: Owned + Copy>(plan: Plan<R>, checked: Checked) -> Bool {
  opaque

  every branch: BranchId {
    if checked.get(branch) is some(outcome) {
      outcome.violation
        == if outcome.matches {
          named(plan.subjects, outcome.arguments, outcome.columns)
        } else {
          none
        }
    }
  }
}

spec fn matched(checked: Checked, branch: BranchId) -> Bool {
  checked.get(branch) is some(outcome) and outcome.matches
}

// The tally for these arguments, if there is one and this branch reads it.
spec fn Evaluation.read_by(self, reader: BranchId, arguments: List<Value>) -> Id<Tally>? {
  tally_read_by(@tallies, reader, arguments)
}

spec fn tally_read_by(tallies: Tallies, reader: BranchId, arguments: List<Value>) -> Id<Tally>? {
  opaque

  if tallies.find(arguments) is some(id) and tallies.get(id)?.readers.has(reader) == true {
    id
  } else {
    none
  }
}

spec fn Evaluation.has_same_readers(self, other: Evaluation<R>) -> Bool {
  every reader: BranchId {
    every given: List<Value> { @read_by(reader, given) == other.read_by(reader, given) }
  }
}

// Whether the readers are as they were, except that stale ones may have gone.
spec fn Evaluation.has_lost_only(self, stale: Set<BranchId>, before: Evaluation<R>) -> Bool {
  every reader: BranchId {
    every given: List<Value> {
      @read_by(reader, given) == before.read_by(reader, given)
        or (@read_by(reader, given) is none and stale.has(reader))
    }
  }
}

spec fn Evaluation.is_ready_before(self, i: Int, plan: Plan<R>, store: Store<R>) -> Bool {
  0 <= i < @inner.size
    and @inner.size == plan.inner.size
    and every j in 0..i { @inner[j].is_current(plan.inner[j], store) }
}

// Whether only the inner quantifiers before `i` have changed, and they're still up to date.
spec fn Evaluation.has_looked_ahead(
  self,
  i: Int,
  plan: Plan<R>,
  store: Store<R>,
  before: Evaluation<R>,
) -> Bool {
  @is_ready_before(i, plan, store)
    and identical(self, Evaluation { ..before, inner: @inner })
    and (every j in 0..i { @inner[j].has_same_readers(before.inner[j]) })
    and every j in i..@inner.size { identical(@inner[j], before.inner[j]) }
}

// Each reader of an inner tally is a branch that knows it, so `forget` leaves no reader behind.
spec fn list_their_reads<R: Owned + Copy>(
  branches: Map<BranchId, Branch>,
  inner: [Evaluation<R>],
) -> Bool {
  opaque

  every i in 0..inner.size {
    every reader: BranchId {
      every given: List<Value> {
        if inner[i].read_by(reader, given) is some(tally) {
          branches.get(reader) is some(kept) and kept.reads.has(Read { inner: i, tally })
        }
      }
    }
  }
}

// Whether the inner quantifiers have the same readers as before, apart from this one.
spec fn has_same_readers_but<R: Owned + Copy>(
  changed: BranchId,
  inner: [Evaluation<R>],
  before: [Evaluation<R>],
) -> Bool {
  inner.size == before.size and every i in 0..inner.size {
    every reader: BranchId {
      every given: List<Value> {
        reader == changed or inner[i].read_by(reader, given) == before[i].read_by(reader, given)
      }
    }
  }
}

// Whether a reader still reads all that it did, and `reads` has what it has begun to.
spec fn has_noted<R: Owned + Copy>(
  reader: BranchId,
  reads: [Read],
  inner: [Evaluation<R>],
  before: [Evaluation<R>],
) -> Bool {
  has_same_readers_but(reader, inner, before) and every i in 0..inner.size {
    every given: List<Value> {
      if before[i].read_by(reader, given) is some(tally) {
        inner[i].read_by(reader, given) == tally
      } else if inner[i].read_by(reader, given) is some(tally) {
        reads.has(Read { inner: i, tally })
      }
    }
  }
}

spec fn matches_for(checked: Checked, tally: Id<Tally>) -> Int {
  opaque

  checked.entry_list().count(entry => entry.key.tally == tally and entry.value.matches)
}

spec fn Evaluation.counts_add_up(self) -> Bool {
  every id: Id<Tally> {
    if @tallies.has(id) { @tallies.at(id).count == matches_for(@checked, id) }
  }
}

// A tally's count when the update began.
spec fn Evaluation.count_before(self, id: Id<Tally>, counts_before: Map<Id<Tally>, Int>) -> Int? {
  if @tallies.has(id) { counts_before.get(id) else @tallies.at(id).count } else { none }
}

// The record's row, if it has one.
spec fn Evaluation.row_of(self, plan: Plan<R>, target: RecordId) -> Id<Row>? {
  if target.collection == (plan.collection else "") { @rows.find(target.id) } else { none }
}

spec fn Evaluation.columns_of(self, plan: Plan<R>, target: RecordId) -> List<Value>? {
  if target.collection == (plan.collection else "") { @values_of(target.id) } else { none }
}

spec fn Evaluation.values_of(self, id: Text) -> List<Value>? {
  @rows.get(try @rows.find(id))?.values
}

// If the branch has been checked, checking it again would find and read the same.
spec fn Evaluation.is_right(self, plan: Plan<R>, store: Store<R>, branch: BranchId) -> Bool {
  would_repeat(plan, store, branch, @checked.get(branch), @inner)
}

spec fn would_repeat<R: Owned + Copy>(
  plan: Plan<R>,
  store: Store<R>,
  branch: BranchId,
  last: Outcome?,
  inner: [Evaluation<R>],
) -> Bool {
  opaque

  outcome = last else return true
  here = scene(plan, store, outcome.arguments, outcome.columns)
  outcome.matches == here.all_hold(plan.conditions) and every i in 0..inner.size {
    every given: List<Value> {
      (inner[i].read_by(branch, given) is not none) == here.any_asks(plan.conditions, i, given)
    }
  }
}

// Whether one branch's outcome is all that has changed, and the totals have followed it.
spec fn differs_only_at(branch: BranchId, checked: Checked, before: Checked) -> Bool {
  change = Int(matched(checked, branch)) - Int(matched(before, branch))
  (every other: BranchId { other == branch or checked.get(other) == before.get(other) })
    and (every records: List<RecordId> {
      found_in(checked, records) - found_in(before, records)
        == Int(has_found(checked, branch, records)) - Int(has_found(before, branch, records))
    })
    and every id: Id<Tally> {
      matches_for(checked, id)
        == matches_for(before, id) + if id == branch.tally { change } else { 0 }
    }
}

// Whether the tallies are the same, apart from their counts.
spec fn differ_only_in_counts(tallies: Tallies, before: Tallies) -> Bool {
  (every id: Id<Tally> {
    tallies.has(id) == before.has(id)
      and if tallies.has(id) {
        tallies.name_of(id) == before.name_of(id)
          and tallies.at(id).group == before.at(id).group
          and identical(tallies.at(id).readers, before.at(id).readers)
      }
  }) and every given: List<Value> { tallies.find(given) == before.find(given) }
}

spec fn differ_only_in_readers(tallies: Tallies, before: Tallies) -> Bool {
  (every id: Id<Tally> {
    tallies.has(id) == before.has(id)
      and if tallies.has(id) {
        tallies.name_of(id) == before.name_of(id)
          and tallies.at(id).group == before.at(id).group
          and tallies.at(id).count == before.at(id).count
      }
  }) and every given: List<Value> { tallies.find(given) == before.find(given) }
}

spec fn Evaluation.is_read(self, reader: BranchId, arguments: List<Value>) -> Bool {
  @read_by(reader, arguments) is not none
}

// Whether the tallies have changed only in their counts, and `counts_before` has kept the old ones.
spec fn Evaluation.has_followed(
  self,
  counts_before: Map<Id<Tally>, Int>,
  before: Evaluation<R>,
  earlier: Map<Id<Tally>, Int>,
) -> Bool {
  differ_only_in_counts(@tallies, before.tallies)
    and @has_same_readers(before)
    and every id: Id<Tally> {
      @count_before(id, counts_before) == before.count_before(id, earlier)
    }
}

// Whether this branch is now right, and the rows and the other branches are as they were.
spec fn Evaluation.changed_only(
  self,
  branch: BranchId,
  plan: Plan<R>,
  store: Store<R>,
  before: Evaluation<R>,
) -> Bool {
  identical(@rows, before.rows)
    and identical(@groups, before.groups)
    and @unread == before.unread
    and @is_right(plan, store, branch)
    and every other: BranchId {
      if other != branch {
        @checked.has(other) == before.checked.has(other)
          and @is_right(plan, store, other) == before.is_right(plan, store, other)
      }
    }
}

// Whether the reader now reads this tally, and all the others read what they did.
spec fn Evaluation.has_new_reader(
  self,
  reader: BranchId,
  arguments: List<Value>,
  tally: Id<Tally>,
  before: Evaluation<R>,
) -> Bool {
  (before.read_by(reader, arguments) else tally) == tally and every other: BranchId {
    every given: List<Value> {
      @read_by(other, given)
        == if other == reader and given == arguments { tally } else { before.read_by(other, given) }
    }
  }
}

// Whether a reader has given up these reads, and taken on no others.
spec fn has_stopped<R: Owned + Copy>(
  reader: BranchId,
  reads: [Read],
  inner: [Evaluation<R>],
  before: [Evaluation<R>],
) -> Bool {
  has_same_readers_but(reader, inner, before) and every i in 0..inner.size {
    every given: List<Value> {
      if inner[i].read_by(reader, given) is some(tally) {
        before[i].read_by(reader, given) == tally and not reads.has(Read { inner: i, tally })
      }
    }
  }
}
