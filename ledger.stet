// The live violations, with the number of each and the edit that it's blamed on.

import json { Json }
import ./records { RecordId }

// A rule, and the records that break it, in the order of the rule's for-alls.
pub data Breach { rule: Text, records: List<RecordId> }

Breach is Ordered, Json

Breach is Shown {
  fn text(self) -> Text {
    if @records.is_empty() { return @rule }
    "{@rule} ({@records.map(record => "{record}").join(", ")})"
  }
}

// An edit that a model kept. They're numbered from 1.
pub data Edit { number: Int, label: Text }

// A breach, from when it opens until it closes, though an undo may bring it back. Its number is
// never used for another.
pub data Violation {
  number: Int,
  breach: Breach,
  introduced_by: Edit?,  // This is none if the violation was inherited.
}

// This is a line of a saved history, so its fields, and those of its parts, are a file format.
Violation is Json {
  writes_null = true
  is_saved = true
}

Violation is Shown {
  fn text(self) -> Text {
    origin = if @introduced_by is some(cause) {
      "from edit {cause.number}: {cause.label}"
    } else {
      "inherited"
    }

    "#{@number} {@breach}, {origin}"
  }
}

// Whether each breach that may have changed now stands.
internal type Findings = Map<Breach, Bool>

// What an edit would do, with each list sorted by rule and then by records. A breach isn't given a
// number until its edit is kept.
pub data Preview { opens: List<Breach>, closes: List<Breach> }

internal spec fn Preview.has_no_repeats(self) -> Bool {
  @opens.all_distinct(breach => breach) and @closes.all_distinct(breach => breach)
}

// `highest_number` is the latest that was given to a violation, whether or not that's still live.
internal type Ledger { live: Map<Breach, Violation>, internal readonly highest_number: Int }
  claim every breach, violation in @live {
    violation.breach == breach and 1 <= violation.number <= @highest_number
  }

  claim @highest_number >= 0

  // No two violations have one number.
  claim every first, a in @live {
    every second, b in @live { first == second or a.number != b.number }
  }

internal fn Ledger.new() -> Ledger { Ledger { live: Map(), highest_number: 0 } }

// A ledger as it was saved.
internal fn Ledger.of(take violations: List<Violation>, highest_number: Int) -> Ledger {
  proved require highest_number >= 0,
    every violation in violations { 1 <= violation.number <= highest_number }
  proved require violations.all_distinct(violation => violation.number)
  proved require violations.all_distinct(violation => violation.breach)
  claim result.highest_number == highest_number
  claim every violation: Violation {
    (result.get(violation.breach) == violation) == violations.has(violation)
  }

  var live = Map<Breach, Violation>()
  spec all = violations
  for done, violation in take violations {
    invariant every breach, listed in live { listed.breach == breach and all[..done].has(listed) }
    invariant every listed in all[..done] { live.get(listed.breach) == listed }

    live.put(copy violation.breach, violation)
  }

  Ledger { live, highest_number }
}

internal fn Ledger.size(self) -> Size { @live.size }

internal fn Ledger.get(self, breach: Breach) -> read Violation? {
  from self

  @live.get(breach)
}

internal fn Ledger.oldest_first(self, is_wanted: fn(Violation) -> Bool) -> List<Violation> {
  claim every violation: Violation {
    result.has(violation) == (@get(violation.breach) == violation and is_wanted(violation))
  }

  claim is_oldest_first(result), result.size == @live.values().count(is_wanted)

  var violations =
    @live.filter_map((_, violation) => if is_wanted(violation) { copy violation } else { none })
  violations.sort_by_int(violation => violation.number)
  violations
}

internal fn Ledger.compare(self, findings: Findings) -> Preview {
  claim every breach: Breach {
    result.opens.has(breach) == (findings.get(breach) == true and @get(breach) is none)
  }

  claim every breach: Breach {
    result.closes.has(breach) == (findings.get(breach) == false and @get(breach) is not none)
  }

  claim result.has_no_repeats()

  var opens = List<Breach>(), closes = List<Breach>()
  for breach, stands in findings {
    if stands and not @live.has(breach) { opens.push(breach) }
    if not stands and @live.has(breach) { closes.push(breach) }
  }

  // The findings' order depends on past trials, which mustn't affect how violations are numbered.
  opens.sort()
  closes.sort()
  Preview { opens, closes }
}

// Compares the ledger with a complete recheck, so a breach that it doesn't mention is gone.
internal fn Ledger.compare_all(self, take findings: Findings) -> Preview {
  claim every breach: Breach {
    result.opens.has(breach) == (findings.get(breach) == true and @get(breach) is none)
      and result.closes.has(breach) == (findings.get(breach) != true and @get(breach) is not none)
  }

  spec found = findings
  for breach, _ in @live {
    invariant every other: Breach {
      findings.get(other)
        == if @live.has(other) and not _rest.has(other) and not found.has(other) {
          false
        } else {
          found.get(other)
        }
    }

    if not findings.has(breach) { findings[breach] = false }
  }

  @compare(findings)
}

// Opens a violation for each of these breaches that doesn't have one, and returns those.
internal fn Ledger.open(edit self, breaches: [Breach], introduced_by: Edit?) -> List<Violation> {
  claim @highest_number == old @highest_number + result.size
  claim every breach: Breach {
    if breaches.has(breach) and (old self).get(breach) is none {
      @get(breach) is some(violation)
        and violation.number > old @highest_number
        and violation.introduced_by == introduced_by
    } else {
      @get(breach) == (old self).get(breach)
    }
  }

  claim every violation: Violation { result.has(violation) == only_in(self, old self, violation) }
  claim is_oldest_first(result)

  var opened = List<Violation>()
  for breach in breaches {
    if @live.has(breach) { continue }
    @highest_number += 1
    violation = Violation { number: @highest_number, breach, introduced_by }
    @live[breach] = violation
    opened.push(violation)
  }

  opened
}

// Closes the violations of these breaches, and returns them.
internal fn Ledger.close(edit self, breaches: [Breach]) -> List<Violation> {
  claim @highest_number == old @highest_number
  claim every breach: Breach {
    if breaches.has(breach) { @get(breach) is none } else { @get(breach) == (old self).get(breach) }
  }

  claim every violation: Violation { result.has(violation) == only_in(old self, self, violation) }
  claim result.all_distinct(gone => gone)

  var closed = List<Violation>()
  for breach in breaches {
    if take @live.swap_remove(breach) is some(violation) { closed.push(violation) }
  }

  closed
}

// Lists violations again that were closed, with the numbers and blame that they had.
internal fn Ledger.bring_back(edit self, violations: [Violation], earlier: ProofOnly<Ledger>) {
  proved require @follows(earlier)
  proved require every violation in violations { earlier.get(violation.breach) == violation }
  claim @highest_number == old @highest_number
  claim every breach: Breach {
    if earlier.get(breach) is some(former) and violations.has(former) {
      @get(breach) == former
    } else {
      @get(breach) == (old self).get(breach)
    }
  }

  for done, violation in violations {
    invariant every breach: Breach {
      if earlier.get(breach) is some(former) and violations[..done].has(former) {
        @live.get(breach) == former
      } else {
        @live.get(breach) == (old self).get(breach)
      }
    }

    @live[violation.breach] = violation
  }
}

// Whether each violation is as it was in the earlier ledger, or else was numbered after it.
internal spec fn Ledger.follows(self, earlier: Ledger) -> Bool {
  @highest_number >= earlier.highest_number and every breach, violation in @live {
    if earlier.get(breach) is some(former) {
      violation == former
    } else {
      violation.number > earlier.highest_number
    }
  }
}

// Whether it only blames edits before this one, and gives each of them one label.
internal spec fn Ledger.blames_edits_before(self, edit_number: Int) -> Bool {
  every _, violation in @live {
    (if violation.introduced_by is some(cause) { 1 <= cause.number < edit_number } else { true })
      and every _, other in @live { agree_on_label(violation, other) }
  }
}

// Whether their numbers go up, which also means that none is listed twice.
internal spec fn is_oldest_first(violations: [Violation]) -> Bool {
  every later in 0..violations.size {
    every earlier in 0..later { violations[earlier].number < violations[later].number }
  }
}

// Whether they give an edit the same label, if they're blamed on the same one.
internal spec fn agree_on_label(a: Violation, b: Violation) -> Bool {
  first = a.introduced_by else return true
  second = b.introduced_by else return true
  first.number != second.number or first.label == second.label
}

// Whether the first ledger has this violation, and the second has none for its breach.
internal spec fn only_in(first: Ledger, second: Ledger, violation: Violation) -> Bool {
  first.get(violation.breach) == violation and second.get(violation.breach) is none
}
