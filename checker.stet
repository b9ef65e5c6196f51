// Works out which breaches come and go as records change.

import ./evaluation { Evaluation, Work }
import ./ledger { Breach, Findings }
import ./plan { Plan, plan_rule }
import ./records { RecordId, Store }
import ./syntax { Node }

internal type Checker<R: Owned + Copy> { rules: Map<Text, Rule<R>> }

type Rule<R: Owned + Copy> {
  clauses: List<Clause<R>>,

  // How many clauses each list of records breaks. It's one violation however many there are.
  offenders: Map<List<RecordId>, Int>,
}

type Clause<R: Owned + Copy> { plan: Plan<R>, evaluation: Evaluation<R> }

internal data Recheck { findings: Findings = Map(), checks: Int = 0 }

internal fn Checker.new() -> Checker<R> { Checker { rules: Map() } }

internal fn Checker.has_rule(self, name: Str) -> Bool { @rules.has(name) }

// Checks a new rule against all the records.
internal fn Checker.add_rule(edit self, name: Str, condition: Node<R>, store: Store<R>) -> Recheck {
  require not @has_rule(name)

  everything = store.ids()
  var rule = Rule<R> { clauses: [], offenders: Map() }, work = Work {}
  for plan in take plan_rule(condition) {
    evaluation = Evaluation<R>.start(plan, store, everything, edit work)
    rule.clauses.push(Clause { plan, evaluation })
  }

  var recheck = Recheck {}
  rule.settle(name, work, edit recheck)
  @rules[name] = rule
  recheck
}

// Catches up with the store, in which only the `touched` records have changed.
internal fn Checker.update(edit self, store: Store<R>, touched: [RecordId]) -> Recheck {
  var recheck = Recheck {}
  for name, edit rule in @rules {
    var work = Work {}
    for edit clause in rule.clauses {
      clause.evaluation.update(clause.plan, store, touched, edit work)
    }

    rule.settle(name, work, edit recheck)
  }

  recheck
}

fn Rule.settle(edit self, name: Str, take work: Work, edit recheck: Recheck) {
  recheck.checks += work.checks
  for (records, difference) in take work.violations.into_list() {
    if difference == 0 { continue }
    clauses_broken = (@offenders.get(records) else 0) + difference
    if clauses_broken == 0 {
      @offenders.swap_remove(records)
    } else {
      @offenders[records] = clauses_broken
    }

    recheck.findings.put(Breach { rule: name, records }, clauses_broken != 0)
  }
}
