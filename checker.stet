// Works out which breaches come and go as records change.

import ./evaluation { Evaluation, Work }
import ./ledger { Breach, Findings }
import ./plan { Plan, plan_rule }
import ./records { RecordId, Store }
import ./syntax { Node }

internal type Checker<R: Owned + Copy> { rules: Map<Text, Rule<R>> }

type Rule<R: Owned + Copy> {
  clauses: List<Clause<R>>,

  // How many clauses each list of records breaks. It's one violation however many there are.
  offenders: Map<List<RecordId>, Int>,
}

type Clause<R: Owned + Copy> { plan: Plan<R>, evaluation: Evaluation<R> }

internal data Recheck { findings: Findings = Map(), checks: Int = 0 }

internal fn Checker.new() -> Checker<R> { Checker { rules: Map() } }

internal fn Checker.has_rule(self, name: Str) -> Bool { @rules.has(name) }

// Whether all the partial results are those that a recheck of this store would give.
internal spec fn Checker.is_current(self, store: Store<R>) -> Bool {
  opaque

  every _, rule in @rules { rule.is_current(store) }
}

spec fn Rule.is_current(self, store: Store<R>) -> Bool {
  opaque

  every clause in @clauses { clause.evaluation.is_settled(clause.plan, store) }
}

// Checks a new rule against all the records.
internal fn Checker.add_rule(edit self, name: Str, condition: Node<R>, store: Store<R>) -> Recheck {
  require not @has_rule(name)
  proved require @is_current(store)
  claim @is_current(store)

  everything = store.ids()
  var rule = Rule<R> { clauses: [], offenders: Map() }, work = Work {}
  for plan in take plan_rule(condition) {
    invariant rule.is_current(store)

    evaluation = Evaluation<R>.start(plan, store, everything, edit work)
    rule.clauses.push(Clause { plan, evaluation })
  }

  var recheck = Recheck {}
  rule.settle(name, work, edit recheck)
  @rules[name] = rule
  recheck
}

// Catches up with the store, in which only the `touched` records have changed since `before`.
internal fn Checker.update(
  edit self,
  before: ProofOnly<Store<R>>,
  store: Store<R>,
  touched: [RecordId],
) -> Recheck {
  proved require @is_current(before), store.differs_only_in(touched, before)
  claim @is_current(store)

  var recheck = Recheck {}
  for name, edit rule in @rules { rule.update(name, before, store, touched, edit recheck) }

  recheck
}

fn Rule.update(
  edit self,
  name: Str,
  before: ProofOnly<Store<R>>,
  store: Store<R>,
  touched: [RecordId],
  edit recheck: Recheck,
) {
  proved require @is_current(before), store.differs_only_in(touched, before)
  claim @is_current(store)

  var work = Work {}
  for done, edit clause in @clauses {
    invariant every i in 0..done { @clauses[i].evaluation.is_settled(@clauses[i].plan, store) }
    invariant every i in done..@clauses.size {
      @clauses[i].evaluation.is_settled(@clauses[i].plan, before)
    }

    clause.evaluation.update(clause.plan, before, store, touched, edit work)
  }

  @settle(name, work, edit recheck)
}

fn Rule.settle(edit self, name: Str, take work: Work, edit recheck: Recheck) {
  recheck.checks += work.checks
  for (records, difference) in take work.violations.into_list() {
    if difference == 0 { continue }
    clauses_broken = (@offenders.get(records) else 0) + difference
    if clauses_broken == 0 {
      @offenders.swap_remove(records)
    } else {
      @offenders[records] = clauses_broken
    }

    recheck.findings.put(Breach { rule: name, records }, clauses_broken != 0)
  }
}
