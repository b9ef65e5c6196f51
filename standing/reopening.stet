// Takes a model's history from it, and makes a model that goes on from one.

part of standing

fn Model.to_history(self) -> History {
  claim if @has_modest_counts() { result.is_consistent() }

  History {
    rules: @checker.rule_names(),
    edit_count: @edit_count,
    highest_number: @ledger.highest_number,
    is_strict: @is_strict,
    violations: @violations(),
  }
}

// `reopen`, once the text has been read. These claims say what that promises.
fn Model.resume(
  initial: [Change<R>],
  rules: [NamedRule<R>],
  take saved: History,
  label: Str,
) -> (Model<R>, Report) fails DuplicateRule {
  proved require saved.is_consistent()
  claim fails == not rules.all_distinct(rule => rule.0)
  claim if succeeds { result.0.edit_to_undo() is none }

  // It has just the records and the rules that it was given.
  claim if succeeds { result.0.store.is_made_by(initial) }
  claim if succeeds {
    has_just(result.0.checker, rules) and result.0.is_strict == saved.is_strict
  }

  // A saved violation is kept as it was if it still stands, and is otherwise reported as closed.
  claim if succeeds {
    every violation in saved.violations {
      result.0.violation(violation.breach) is none
        or result.0.violation(violation.breach) == violation
    }
  }

  claim if succeeds {
    every violation: Violation {
      result.1.closed.has(violation)
        == (saved.violations.has(violation) and result.0.violation(violation.breach) is none)
    }
  }

  // Any other violation has a number that was never used. It's from the outside edit if its rule
  // was saved, and is otherwise inherited.
  claim if succeeds { result.0.ledger.highest_number >= saved.highest_number }
  claim if succeeds and every rule in rules { saved.rules.has(rule.0) } {
    result.0.ledger.highest_number == saved.highest_number + result.1.opened.size
  }

  claim if succeeds {
    every breach: Breach {
      if result.0.violation(breach) is some(found) and not saved.violations.has(found) {
        found.number > saved.highest_number
          and if saved.rules.has(breach.rule) {
            found.introduced_by is some(cause)
              and cause.number == saved.edit_count + 1
              and cause.label == label
          } else {
            found.introduced_by is none
          }
      }
    }
  }

  claim if succeeds {
    every violation: Violation {
      result.1.opened.has(violation)
        == (result.0.violation(violation.breach) == violation
          and saved.rules.has(violation.breach.rule)
          and not saved.violations.has(violation))
    }
  }

  claim if succeeds {
    result.0.edit_count == saved.edit_count + Int(not result.1.opened.is_empty())
  }

  claim if succeeds {
    is_oldest_first(result.1.opened) and result.1.closed.all_distinct(gone => gone)
  }

  var names = Set<Text>()
  for (name, _) in rules {
    if not names.add(name) { fail DuplicateRule { name } }
  }

  var store = Store<R>.new()
  _ = store.apply(initial)
  (checker, recheck) = check_saved_rules(rules, Set.of(saved.rules), store)

  var ledger = Ledger.of(saved.violations, saved.highest_number)
  effect = ledger.compare_all(recheck.findings)
  edit_count = saved.edit_count + if effect.opens.is_empty() { 0 } else { 1 }
  closed = ledger.close(effect.closes)
  opened = ledger.open(effect.opens, Edit { number: edit_count, label })
  prove effect.opens.is_empty()
    or (ledger.get(effect.opens[0]) is some(first) and opened.has(first))
  prove opened.is_empty() or effect.opens.has(opened[0].breach)

  var model = Model { store, checker, ledger, edit_count, is_strict: saved.is_strict }
  model.add_missing_rules(rules)
  (model, Report { opened, closed, checks: recheck.checks })
}

// Checks the rules whose names were saved, together, so that what they find is numbered as one
// edit.
fn check_saved_rules<R: Owned + Copy>(
  rules: [NamedRule<R>],
  saved_names: Set<Text>,
  store: Store<R>,
) -> (Checker<R>, Recheck) {
  proved require rules.all_distinct(rule => rule.0)
  claim result.0.is_current(store)
  claim every rule in rules {
    if saved_names.has(rule.0) { identical(result.0.rule(rule.0), rule.1.node) }
  }

  claim every name: Text {
    result.0.rule(name) is none or (saved_names.has(name) and is_named(rules, name))
  }

  claim every breach: Breach {
    (result.1.findings.get(breach) == true) == result.0.recheck_finds(store, breach)
  }

  var checker = Checker<R>.new(), recheck = Recheck {}
  for (name, condition) in rules {
    if saved_names.has(name) { recheck.add(checker.add_rule(name, condition.node, store)) }
  }

  (checker, recheck)
}

// Adds each of these rules that the model doesn't have, in order.
fn Model.add_missing_rules(edit self, rules: [NamedRule<R>]) fails DuplicateRule {
  proved require rules.all_distinct(rule => rule.0)
  claim succeeds, @extends(old self)
  claim if every rule in rules { (old @checker).rule(rule.0) is not none } {
    identical(self, old self)
  }

  claim every rule in rules {
    if (old @checker).rule(rule.0) is none { identical(@checker.rule(rule.0), rule.1.node) }
  }

  claim every name: Text {
    is_named(rules, name) or identical(@checker.rule(name), (old @checker).rule(name))
  }

  for done, (name, condition) in rules {
    invariant @extends(old self)
    invariant if every rule in rules { (old @checker).rule(rule.0) is not none } {
      identical(self, old self)
    }

    invariant every rule in rules[..done] {
      if (old @checker).rule(rule.0) is none { identical(@checker.rule(rule.0), rule.1.node) }
    }

    invariant every other: Text {
      is_named(rules[..done], other) or identical(@checker.rule(other), (old @checker).rule(other))
    }

    if not @checker.has_rule(name) { @add_rule(name, condition) }
  }
}
