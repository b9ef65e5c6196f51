// The words that a model's claims use, and two lemmas for proved.stet. This is only for proofs.

part of standing

// Whether a complete recheck finds this breach. meaning.stet says what that is.
spec fn Model.is_broken(self, breach: Breach) -> Bool { @checker.recheck_finds(@store, breach) }

internal spec fn Model.would_open(self, changes: [Change<R>], breach: Breach) -> Bool {
  not @is_broken(breach) and @checker.recheck_finds(@store.after(changes), breach)
}

spec fn Model.would_close(self, changes: [Change<R>], breach: Breach) -> Bool {
  @is_broken(breach) and not @checker.recheck_finds(@store.after(changes), breach)
}

// Whether two models have the same records, rules, violations, numbering and edit to undo. Their
// partial results may be laid out differently, but Model's own claim says that both are right.
spec fn Model.is_same_including_undo(self, other: Model<R>) -> Bool {
  identical(@ledger, other.ledger)
    and identical(@undoable, other.undoable)
    and @is_same_apart_from_undo(other)
}

// The same, except for the edit to undo and the order in which their violations are stored.
internal spec fn Model.is_same_apart_from_undo(self, other: Model<R>) -> Bool {
  (every breach: Breach { @ledger.get(breach) == other.ledger.get(breach) })
    and @ledger.highest_number == other.ledger.highest_number
    and @edit_count == other.edit_count
    and @is_strict == other.is_strict
    and @store.has_same_records(other.store)
    and @checker.has_same_rules(other.checker)
}

// Whether these are the model's records and rules, in any order.
internal spec fn Model.is_made_of(self, initial: [Change<R>], rules: [NamedRule<R>]) -> Bool {
  @store.is_made_by(initial) and has_just(@checker, rules) and rules.all_distinct(rule => rule.0)
}

internal spec fn Model.has_same_records(self, other: Model<R>) -> Bool {
  @store.has_same_records(other.store)
}

// This lets proved.stet, which can't see the ledger, read its counter.
internal spec fn Model.highest_number(self) -> Int { @ledger.highest_number }

internal spec fn Model.has_modest_counts(self) -> Bool {
  @edit_count <= max_count and @ledger.highest_number <= max_count
}

// Whether this is the earlier model with more rules, whose violations are new and inherited.
spec fn Model.extends(self, earlier: Model<R>) -> Bool {
  identical(@store, earlier.store)
    and identical(@undoable, earlier.undoable)
    and @edit_count == earlier.edit_count
    and @is_strict == earlier.is_strict
    and @ledger.highest_number >= earlier.ledger.highest_number
    and (every name: Text {
      earlier.checker.rule(name) is none
        or identical(@checker.rule(name), earlier.checker.rule(name))
    })
    and every breach: Breach {
      if earlier.checker.rule(breach.rule) is not none {
        @ledger.get(breach) == earlier.ledger.get(breach)
      } else if @ledger.get(breach) is some(found) {
        found.introduced_by is none and found.number > earlier.ledger.highest_number
      } else {
        true
      }
    }
}

// Whether it holds all that's needed to get from this state to the one before its edit.
spec fn Undoable.leads_back_from(
  self,
  store: Store<R>,
  checker: Checker<R>,
  ledger: Ledger,
) -> Bool {
  restores(@earlier, store, @store_before)
    and lists_exactly(@ledger_before, @checker_before, @store_before)
    and @ledger_before.blames_edits_before(@latest.number)
    and ledger.follows(@ledger_before)
    and @closed.all_distinct(gone => gone)
    and (every gone: Violation { @closed.has(gone) == only_in(@ledger_before, ledger, gone) })
    and (every name: Text {
      @checker_before.rule(name) is none
        or identical(checker.rule(name), @checker_before.rule(name))
    })
    and every breach: Breach {
      @checker_before.rule(breach.rule) is not none or ledger.get(breach)?.introduced_by is none
    }
}

spec fn is_named<R: Owned + Copy>(rules: [NamedRule<R>], name: Text) -> Bool {
  any rule in rules { rule.0 == name }
}

// Whether the checker has these rules, and no others.
internal spec fn has_just<R: Owned + Copy>(checker: Checker<R>, rules: [NamedRule<R>]) -> Bool {
  (every rule in rules { identical(checker.rule(rule.0), rule.1.node) })
    and every name: Text { checker.rule(name) is none or is_named(rules, name) }
}

// Whether the ledger has a violation for each breach that a complete recheck finds, and no others.
spec fn lists_exactly<R: Owned + Copy>(
  ledger: Ledger,
  checker: Checker<R>,
  store: Store<R>,
) -> Bool {
  every breach: Breach {
    (ledger.get(breach) is not none) == checker.recheck_finds(store, breach)
  }
}

// Two models that are the same apart from their undo judge every edit alike.
internal proof fn judge_alike<R: Owned + Copy>(
  first: Model<R>,
  second: Model<R>,
  changes: [Change<R>],
) {
  require first.is_same_apart_from_undo(second)
  claim every breach: Breach {
    first.would_open(changes, breach) == second.would_open(changes, breach)
      and first.would_close(changes, breach) == second.would_close(changes, breach)
  }

  order_is_ignored(first.store.after(changes), second.store.after(changes))
}

// Two models with the same records and rules have the same breaches.
internal proof fn break_alike<R: Owned + Copy>(first: Model<R>, second: Model<R>) {
  require first.store.has_same_records(second.store), first.checker.has_same_rules(second.checker)
  claim every breach: Breach {
    (first.violation(breach) is none) == (second.violation(breach) is none)
  }

  order_is_ignored(first.store, second.store)
}
