// Works out which breaches come and go as records change.

import ./evaluation { Evaluation, Work, reports_what_it_finds }
import ./ledger { Breach, Findings }
import ./meaning { breaks }
import ./plan { Plan, plan_rule }
import ./records { RecordId, Store }
import ./syntax { Node }
import ./tallying { finds }

internal type Checker<R: Owned + Copy> { rules: Map<Text, Rule<R>> }

type Rule<R: Owned + Copy> {
  condition: ProofOnly<Node<R>>,
  clauses: List<Clause<R>>,

  // How many clauses each list of records breaks. It's one violation however many there are.
  offenders: Map<List<RecordId>, Int>,
}

type Clause<R: Owned + Copy> { plan: Plan<R>, evaluation: Evaluation<R> }

internal data Recheck { findings: Findings = Map(), checks: Int = 0 }

// Takes in what was found for another rule.
internal fn Recheck.add(edit self, take other: Recheck) {
  claim every breach: Breach {
    @findings.get(breach) == (other.findings.get(breach) else (old @findings).get(breach))
  }

  @checks += other.checks
  for (breach, stands) in take other.findings.into_list() { @findings.put(breach, stands) }
}

internal fn Checker.new() -> Checker<R> { Checker { rules: Map() } }

internal fn Checker.has_rule(self, name: Str) -> Bool {
  claim result == (@rule(name) is not none)

  @rules.has(name)
}

internal fn Checker.rule_names(self) -> List<Text> {
  claim every name: Text { result.has(name) == (@rule(name) is not none) }

  @rules.keys().sorted()
}

// The rule of this name, as the app gave it.
internal spec fn Checker.rule(self, name: Text) -> Node<R>? {
  if @rules.get(name) is some(rule) { rule.condition } else { none }
}

internal spec fn Checker.has_same_rules(self, other: Checker<R>) -> Bool {
  every name: Text { identical(@rule(name), other.rule(name)) }
}

// Whether a complete recheck of the store finds this breach.
internal spec fn Checker.recheck_finds(self, store: Store<R>, breach: Breach) -> Bool {
  @rule(breach.rule) is some(condition) and breaks(store, condition, breach.records)
}

// Whether all the partial results are those that a recheck of this store would give.
internal spec fn Checker.is_current(self, store: Store<R>) -> Bool {
  opaque

  every _, rule in @rules { rule.is_current(store) }
}

// Checks a new rule against all the records.
internal fn Checker.add_rule(edit self, name: Str, condition: Node<R>, store: Store<R>) -> Recheck {
  require not @has_rule(name)
  proved require @is_current(store)
  claim @is_current(store), identical(@rule(name), condition)
  claim every other: Text {
    other == name or identical(@rule(other), (old self).rule(other))
  }

  claim every breach: Breach {
    @recheck_finds(store, breach)
      == (result.findings.get(breach) else (old self).recheck_finds(store, breach))
  }

  claim every breach: Breach { breach.rule == name or not result.findings.has(breach) }

  var work = Work {}, recheck = Recheck {}
  clauses = start_clauses(condition, store, edit work)
  var rule = Rule<R> { condition: proof_only(condition), clauses, offenders: Map() }
  rule.settle(name, work, edit recheck)
  proof offenders_are_right(rule, store)
  @rules[name] = rule
  recheck
}

fn start_clauses<R: Owned + Copy>(
  condition: Node<R>,
  store: Store<R>,
  edit work: Work,
) -> List<Clause<R>> {
  claim are_settled(result, store), are_planned_for(result, condition)
  claim every records: List<RecordId> {
    reported_by(result, records) == work.net(records) - (old work).net(records)
  }

  everything = store.ids()
  plans = plan_rule(condition)
  var clauses = List<Clause<R>>()
  for done, plan in plans {
    invariant are_settled(clauses, store), clauses.size == done
    invariant every i in 0..done { identical(clauses[i].plan, plans[i]) }
    invariant every records: List<RecordId> {
      reported_by(clauses, records) == work.net(records) - (old work).net(records)
    }

    evaluation = Evaluation<R>.start(plan, store, everything, edit work)
    clauses.push(Clause { plan, evaluation })
  }

  clauses
}

// Catches up with the store, in which only the `touched` records have changed since `before`.
internal fn Checker.update(
  edit self,
  before: ProofOnly<Store<R>>,
  store: Store<R>,
  touched: [RecordId],
) -> Recheck {
  proved require @is_current(before), store.differs_only_in(touched, before)
  claim @is_current(store), @has_same_rules(old self)
  claim every breach: Breach {
    @recheck_finds(store, breach)
      == (result.findings.get(breach) else @recheck_finds(before, breach))
  }

  var recheck = Recheck {}
  for name, edit rule in @rules {
    invariant @has_same_rules(old self)
    invariant every other, each in @rules {
      each.is_current(if _rest.has(other) { before } else { store })
    }

    invariant every breach: Breach {
      if _rest.has(breach.rule) or not @rules.has(breach.rule) {
        not recheck.findings.has(breach)
      } else {
        @recheck_finds(store, breach)
          == (recheck.findings.get(breach) else @recheck_finds(before, breach))
      }
    }

    rule.update(name, before, store, touched, edit recheck)
  }

  recheck
}

fn Rule.update(
  edit self,
  name: Str,
  before: ProofOnly<Store<R>>,
  store: Store<R>,
  touched: [RecordId],
  edit recheck: Recheck,
) {
  proved require @is_current(before), store.differs_only_in(touched, before)
  claim @is_current(store), identical(@condition, old @condition)
  claim every breach: Breach {
    if breach.rule != name {
      recheck.findings.get(breach) == (old recheck.findings).get(breach)
    } else if not (old recheck.findings).has(breach) {
      breaks(store, @condition, breach.records)
        == (recheck.findings.get(breach) else breaks(before, @condition, breach.records))
    }
  }

  proof offenders_are_right(self, before)
  var work = Work {}
  for edit clause in @clauses {
    invariant every records: List<RecordId> {
      reported_by(@clauses, records) == reported_by(old @clauses, records) + work.net(records)
    }

    clause.evaluation.update(clause.plan, before, store, touched, edit work)
  }

  @settle(name, work, edit recheck)
  proof offenders_are_right(self, store)
}

fn Rule.settle(edit self, name: Str, take work: Work, edit recheck: Recheck) {
  claim every records: List<RecordId> {
    @clauses_broken(records) == (old self).clauses_broken(records) + work.net(records)
  }

  claim every breach: Breach {
    recheck.findings.get(breach)
      == if breach.rule == name and work.net(breach.records) != 0 {
        @clauses_broken(breach.records) != 0
      } else {
        (old recheck.findings).get(breach)
      }
  }

  recheck.checks += work.checks
  spec (found, entries) = (work, work.violations.entry_list())
  for done, (records, difference) in take work.violations.into_list() {
    invariant every other: List<RecordId> {
      @clauses_broken(other)
        == (old self).clauses_broken(other)
          + if entries[done..].any(entry => entry.key == other) { 0 } else { found.net(other) }
    }

    invariant every breach: Breach {
      recheck.findings.get(breach)
        == if breach.rule == name
            and found.net(breach.records) != 0
            and not entries[done..].any(entry => entry.key == breach.records) {
              @clauses_broken(breach.records) != 0
            } else {
              (old recheck.findings).get(breach)
            }
    }

    if difference == 0 { continue }
    clauses_broken = (@offenders.get(records) else 0) + difference
    if clauses_broken == 0 {
      @offenders.swap_remove(records)
    } else {
      @offenders[records] = clauses_broken
    }

    recheck.findings.put(Breach { rule: name, records }, clauses_broken != 0)
  }
}

spec fn Rule.clauses_broken(self, records: List<RecordId>) -> Int { @offenders.get(records) else 0 }

spec fn Rule.is_current(self, store: Store<R>) -> Bool {
  opaque

  are_settled(@clauses, store)
    and are_planned_for(@clauses, @condition)
    and every records: List<RecordId> { @clauses_broken(records) == reported_by(@clauses, records) }
}

spec fn are_settled<R: Owned + Copy>(clauses: [Clause<R>], store: Store<R>) -> Bool {
  every clause in clauses { clause.evaluation.is_settled(clause.plan, store) }
}

spec fn are_planned_for<R: Owned + Copy>(clauses: [Clause<R>], condition: Node<R>) -> Bool {
  opaque

  every store: Store<R> {
    every records: List<RecordId> {
      breaks(store, condition, records)
        == any clause in clauses { finds(clause.plan, store, [], records) }
    }
  }
}

spec fn reported_by<R: Owned + Copy>(clauses: [Clause<R>], records: List<RecordId>) -> Int {
  clauses.sum(clause => clause.evaluation.reported(records))
}

proof fn offenders_are_right<R: Owned + Copy>(rule: Rule<R>, store: Store<R>) {
  require rule.is_current(store)
  claim every records: List<RecordId> {
    (rule.clauses_broken(records) != 0) == breaks(store, rule.condition, records)
  } by {
    adding_up(rule.clauses, store, records)
  }
}

proof fn adding_up<R: Owned + Copy>(
  clauses: [Clause<R>],
  store: Store<R>,
  records: List<RecordId>,
) {
  require are_settled(clauses, store)
  decreases clauses.size
  claim reported_by(clauses, records) >= 0
  claim (reported_by(clauses, records) > 0)
    == any clause in clauses { finds(clause.plan, store, [], records) }

  if clauses.last() is some(last) {
    adding_up(clauses[..clauses.size - 1], store, records)
    reports_what_it_finds(last.evaluation, last.plan, store, records)
  }
}
