// Makes changes so that they can be taken back: for a preview, a refusal or an undo.

part of standing

// The latest edit, and what it replaced.
type Undoable<R: Owned + Copy> {
  latest: Edit,
  earlier: Earlier<R>,
  closed: List<Violation>,

  // The model as it was before the edit. Only proofs have these, so nothing is copied.
  store_before: ProofOnly<Store<R>>,
  checker_before: ProofOnly<Checker<R>>,
  ledger_before: ProofOnly<Ledger>,
}

// Changes that the store and the checker have had, and the ledger hasn't.
type Trial<R: Owned> { earlier: Earlier<R>, effect: Preview, checks: Int }

fn try_out<R: Owned + Copy>(
  changes: [Change<R>],
  edit store: Store<R>,
  edit checker: Checker<R>,
  ledger: Ledger,
) -> Trial<R> {
  proved require checker.is_current(store), lists_exactly(ledger, checker, store)
  claim identical(store, (old store).after(changes)), restores(result.earlier, store, old store)
  claim checker.is_current(store), checker.has_same_rules(old checker)
  claim result.effect.has_no_repeats()
  claim every breach: Breach {
    result.effect.opens.has(breach)
        == (checker.recheck_finds(store, breach) and ledger.get(breach) is none)
      and result.effect.closes.has(breach)
        == (not checker.recheck_finds(store, breach) and ledger.get(breach) is not none)
  }

  before: ProofOnly<Store<R>> = proof_only(store)
  earlier = store.apply(changes)
  recheck = checker.update(before, store, earlier.keys())
  Trial { earlier, effect: ledger.compare(recheck.findings), checks: recheck.checks }
}

fn take_back<R: Owned + Copy>(
  earlier: Earlier<R>,
  edit store: Store<R>,
  edit checker: Checker<R>,
) -> Recheck {
  proved require checker.is_current(store)
  claim checker.is_current(store), checker.has_same_rules(old checker)
  claim every original: Store<R> {
    if restores(earlier, old store, original) { store.has_same_records(original) }
  }

  before: ProofOnly<Store<R>> = proof_only(store)
  store.restore(earlier)
  checker.update(before, store, earlier.keys())
}
