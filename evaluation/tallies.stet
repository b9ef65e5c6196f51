// Makes tallies when they're asked for, keeps their counts, and drops them when nothing reads them.

part of evaluation

// The branch that's asking, and the store that the answers are for.
type Asker<R: Owned + Copy> { branch: BranchId, store: ProofOnly<Store<R>> }

// Finds the tally for these arguments, or counts a new one, and makes the asker one of its readers.
fn Evaluation.ask(
  edit self,
  plan: Plan<R>,
  arguments: List<Value>,
  asker: Asker<R>,
  edit work: Work,
) -> Id<Tally> {
  proved require @is_current(plan, asker.store)
  claim @is_current(plan, asker.store), @has_new_reader(asker.branch, arguments, result, old self)
  claim @tallies.has(result) and @tallies.name_of(result) == arguments
  claim @has_reported(work, old self, old work)

  if @tallies.find(arguments) is some(tally) {
    @add_reader(plan, tally, asker.branch)
    return tally
  }

  tally = @add_tally(plan, arguments, asker.branch)
  @count_afresh(plan, asker.store, tally, edit work)
  tally
}

fn Evaluation.add_reader(edit self, _plan: Plan<R>, tally: Id<Tally>, reader: BranchId) {
  proved require @is_consistent(_plan), @tallies.has(tally)
  claim @is_consistent(_plan), differ_only_in_readers(@tallies, old @tallies)
  claim @has_new_reader(reader, (old @tallies).name_of(tally), tally, old self)

  @tallies.at(tally).readers.add(reader)
}

fn Evaluation.add_tally(
  edit self,
  plan: Plan<R>,
  arguments: List<Value>,
  reader: BranchId,
) -> Id<Tally> {
  proved require @is_consistent(plan)
  claim @is_consistent(plan), @has_new_reader(reader, arguments, result, old self)
  claim not (old @tallies).has(result)
    and @tallies.has(result)
    and @tallies.name_of(result) == arguments
  claim every id: Id<Tally> {
    id == result or identical(@tallies.get(id), (old @tallies).get(id))
  }

  group = @group_for(plan, plan.key_for_arguments(arguments))
  var readers = Set<BranchId>()
  readers.add(reader)
  tally = @tallies.add(arguments, Tally { group, readers }) else panic("there was no such tally")
  @groups.at(group).tallies.add(tally)
  prove every id: Id<Tally> {
    if (old @tallies).has(id) {
      identical(@tallies.get(id), (old @tallies).get(id))
        and @tallies.name_of(id) == (old @tallies).name_of(id)
    }
  }

  prove every given: List<Value> {
    @tallies.find(given) == if given == arguments { tally } else { (old @tallies).find(given) }
  }

  tally
}

// Checks each row of a new tally's group.
fn Evaluation.count_afresh(
  edit self,
  plan: Plan<R>,
  store: ProofOnly<Store<R>>,
  tally: Id<Tally>,
  edit work: Work,
) {
  proved require @can_check(plan, store), @tallies.has(tally)
  proved require every branch: BranchId { @is_right(plan, store, branch) }
  proved require every branch: BranchId {
    @checked.has(branch) == (is_pair(@rows, @tallies, branch) and branch.tally != tally)
  }

  proved require every id: Id<Tally> {
    if @tallies.has(id) and id != tally { @tallies.at(id).count == matches_for(@checked, id) }
  }

  claim @can_check(plan, store), @counts_add_up(), @has_checked_every_pair()
  claim every branch: BranchId { @is_right(plan, store, branch) }
  claim identical(@rows, old @rows),
    differ_only_in_counts(@tallies, old @tallies),
    @has_same_readers(old self)
  claim @has_reported(work, old self, old work)

  rows = @groups.at(@tallies.at(tally).group).rows.keys()
  var count = 0
  proof no_matches(@checked, tally)
  for done, each_row in rows {
    invariant @can_check(plan, store)
    invariant identical(@rows, old @rows), identical(@tallies, old @tallies)
    invariant every branch: BranchId { @is_right(plan, store, branch) }
    invariant every id: Id<Tally> {
      matches_for(@checked, id) == if id == tally { count } else { matches_for(old @checked, id) }
    }

    invariant every branch: BranchId {
      @checked.has(branch)
        == (is_pair(@rows, @tallies, branch)
          and not (branch.tally == tally and rows[done..].has(branch.row)))
    }

    invariant @has_reported(work, old self, old work)

    // allow(may-not-terminate): a check only asks the plans inside its own.
    count += @check(plan, store, BranchId { tally, row: each_row }, edit work)
  }

  @set_count(plan, tally, count)
}

fn Evaluation.recount(
  edit self,
  plan: Plan<R>,
  branch: BranchId,
  difference: Int,
  edit counts_before: Map<Id<Tally>, Int>,
) {
  proved require @is_consistent(plan)
  claim @is_consistent(plan), @has_followed(counts_before, old self, old counts_before)
  claim every id: Id<Tally> {
    if @tallies.has(id) and (old @tallies).has(id) {
      @tallies.at(id).count
        == (old @tallies).at(id).count + if id == branch.tally { difference } else { 0 }
    }
  }

  if difference == 0 { return }
  count = @tallies.at(branch.tally).count
  _ = counts_before.get_or_insert(branch.tally, count)
  @set_count(plan, branch.tally, count + difference)
}

fn Evaluation.set_count(edit self, _plan: Plan<R>, tally: Id<Tally>, count: Int) {
  proved require @is_consistent(_plan)
  claim @is_consistent(_plan),
    differ_only_in_counts(@tallies, old @tallies),
    @has_same_readers(old self)
  claim every id: Id<Tally> {
    if @tallies.has(id) and (old @tallies).has(id) {
      @tallies.at(id).count == if id == tally { count } else { (old @tallies).at(id).count }
    }
  }

  @tallies.at(tally).count = count
}

fn stop_reading<R: Owned + Copy>(
  reader: BranchId,
  reads: [Read],
  plans: [Plan<R>],
  store: ProofOnly<Store<R>>,
  edit inner: [Evaluation<R>],
) {
  proved require are_current(inner, plans, store)
  claim are_current(inner, plans, store), has_stopped(reader, reads, inner, old inner)
  claim every records: List<RecordId> {
    reported_by(inner, records) == reported_by(old inner, records)
  }

  for done, read in reads {
    invariant are_current(inner, plans, store), has_stopped(reader, reads[..done], inner, old inner)

    inner[read.inner].remove_reader(plans[read.inner], store, read.tally, reader)
  }
}

fn Evaluation.remove_reader(
  edit self,
  _plan: Plan<R>,
  _store: ProofOnly<Store<R>>,
  tally: Id<Tally>,
  reader: BranchId,
) {
  proved require @is_current(_plan, _store)
  claim @is_current(_plan, _store)
  claim every other: BranchId {
    every given: List<Value> {
      @read_by(other, given)
        == if other == reader and (old self).read_by(other, given) == tally {
          none
        } else {
          (old self).read_by(other, given)
        }
    }
  }

  claim identical(@inner, old @inner), identical(@checked, old @checked)

  // A stale branch still lists a tally that it has stopped reading, which may be gone by now.
  if not @tallies.has(tally) { return }
  edit readers = @tallies.at(tally).readers
  readers.swap_remove(reader)
  if readers.is_empty() { @unread.push(tally) }
  prove differ_only_in_readers(@tallies, old @tallies)
  prove @is_consistent(_plan)
}

// Drops the tallies that nothing reads. This waits until the end of an update, since a branch
// that's rechecked usually reads the same tally again, and counting it anew could be slow.
fn Evaluation.sweep(edit self, plan: Plan<R>, store: ProofOnly<Store<R>>, edit work: Work) {
  proved require @is_current(plan, store)
  claim @is_current(plan, store), @is_swept(), @has_same_readers(old self)
  claim @has_reported(work, old self, old work)

  while @unread.last() is some(tally) {
    invariant @is_current(plan, store), @has_same_readers(old self)
    invariant @has_reported(work, old self, old work)
    decreases @unread.size

    @drop_if_unread(plan, store, tally, edit work)
    _ = @unread.pop()
  }

  spec swept = self
  for i, inner in plan.inner {
    invariant are_current(@inner, plan.inner, store), every j in 0..i { @inner[j].is_swept() }
    invariant every j in 0..@inner.size { @inner[j].has_same_readers(swept.inner[j]) }
    invariant @has_reported(work, old self, old work)

    @inner[i].sweep(inner, store, edit work)
  }
}

// A tally that's listed as unread may have a new reader by now, or be gone already.
fn Evaluation.drop_if_unread(
  edit self,
  plan: Plan<R>,
  store: ProofOnly<Store<R>>,
  tally: Id<Tally>,
  edit work: Work,
) {
  proved require @is_current(plan, store)
  claim @is_current(plan, store), @has_same_readers(old self), identical(@unread, old @unread)
  claim @tallies.get(tally)?.readers.is_empty() != true
  claim @has_reported(work, old self, old work)

  if @tallies.get(tally)?.readers.is_empty() == true {
    @forget_all(plan, store, tally, edit work)
    @drop_tally(plan, tally)
  }
}

fn Evaluation.forget_all(
  edit self,
  plan: Plan<R>,
  store: ProofOnly<Store<R>>,
  tally: Id<Tally>,
  edit work: Work,
) {
  proved require @is_current(plan, store), @tallies.has(tally)
  claim @can_check(plan, store), identical(@tallies, old @tallies)
  claim every branch: BranchId { @is_right(plan, store, branch) }
  claim every branch: BranchId {
    @checked.has(branch) == (is_pair(@rows, @tallies, branch) and branch.tally != tally)
  }

  claim every id: Id<Tally> {
    id == tally or matches_for(@checked, id) == matches_for(old @checked, id)
  }

  claim @has_reported(work, old self, old work)

  if not keeps_branches(plan) {
    spec members = @groups.at(@tallies.at(tally).group).rows.keys()
    proof erasing_all(@checked, tally, members)
    @checked = proof_only(without_all(@checked, tally, members))
    return
  }

  rows = @groups.at(@tallies.at(tally).group).rows.keys()
  for done, each_row in rows {
    invariant @can_check(plan, store), identical(@tallies, old @tallies)
    invariant every branch: BranchId { @is_right(plan, store, branch) }
    invariant every id: Id<Tally> {
      id == tally or matches_for(@checked, id) == matches_for(old @checked, id)
    }

    invariant every branch: BranchId {
      @checked.has(branch)
        == (is_pair(@rows, @tallies, branch)
          and not (branch.tally == tally and rows[..done].has(branch.row)))
    }

    invariant @has_reported(work, old self, old work)

    _ = @forget(plan, store, BranchId { tally, row: each_row }, edit work)
  }
}

fn Evaluation.drop_tally(edit self, plan: Plan<R>, tally: Id<Tally>) {
  proved require @is_consistent(plan), @tallies.has(tally) and @tallies.at(tally).readers.is_empty()
  proved require every branch: BranchId {
    if branch.tally == tally { not @checked.has(branch) }
  }

  claim @is_consistent(plan), @has_same_readers(old self), not @tallies.has(tally)
  claim every id: Id<Tally> {
    id == tally or identical(@tallies.get(id), (old @tallies).get(id))
  }

  group = @tallies.at(tally).group
  _ = @tallies.remove(tally)
  @groups.at(group).tallies.swap_remove(tally)
  @remove_if_empty(plan, group)
}
