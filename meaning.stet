// What a rule means: a complete recheck, in the plainest way. This is only for proofs, and is the
// file to read if you want to know what they show.

import ./records { RecordId, Store }
import ./syntax { Binder, Field, Node }
import ./values { Value, compared, id_in }

// Whether these records, in this order, break the rule.
internal spec fn breaks<R: Owned + Copy>(
  store: Store<R>,
  rule: Node<R>,
  records: [RecordId],
) -> Bool {
  World { store, chosen: SpecMap(), suspects: records }.is_broken_by(rule, records)
}

internal spec data World<R: Owned + Copy> {
  store: Store<R>,
  chosen: SpecMap<Int, RecordId>,  // The record that each variable stands for.
  suspects: List<RecordId>,        // Only a `:subject` reads these, and no app's rule has one.
}

// A violation names a record for each for-all that its rule begins with. That chain goes on through
// both sides of an `and`, and the right side of an implication. A negation on it is read as moved
// inward. "Exists x: A" is held as "not for all x: not A", and "A or B" as "not A implies B".
internal spec fn World.is_broken_by(self, rule: Node<R>, records: [RecordId]) -> Bool {
  decreases weight(rule)

  match rule {
    :conjunction(parts) => any part in parts { @is_broken_by(part, records) }
    :implication(guard, rest) => @holds(guard) and @is_broken_by(rest, records)
    :for_all(binder, rest) => {
      records.first() is some(first)
        and @ranges_over(binder, first)
        and @choosing(binder, first).is_broken_by(rest, records[1..])
    }
    :negation(:negation(inner)) => @is_broken_by(inner, records)
    :negation(:conjunction(parts)) if parts.last() is some(last) =>
      @all_hold(parts[..parts.size - 1]) and @is_broken_by(:negation(last), records)
    :negation(:implication(guard, rest)) =>
      @is_broken_by(guard, records) or @is_broken_by(:negation(rest), records)
    else => records.is_empty() and not @holds(rule)
  }
}

internal spec fn World.holds(self, node: Node<R>) -> Bool {
  decreases (weight(node), 1)

  @value(node) == :flag(true)
}

internal spec fn World.all_hold(self, parts: [Node<R>]) -> Bool {
  decreases (total_weight(parts), 2)

  every part in parts { @holds(part) }
}

internal spec fn World.value(self, node: Node<R>) -> Value {
  decreases (weight(node), 0)

  match node {
    :constant(value) => value
    :field(variable, field) => @read(variable, field)
    :negation(inner) => :flag(not @holds(inner))
    :conjunction(parts) => :flag(@all_hold(parts))
    :implication(guard, rest) => :flag(not @holds(guard) or @holds(rest))
    :equal(a, b) => :flag(@value(a) == @value(b))
    :less(a, b) => compared(@value(a), @value(b))
    :call(function, a, b) => function.outcome(@value(a), @value(b))
    :for_all(binder, body) => :flag(every target in @store.targets() {
      if @ranges_over(binder, target) { @choosing(binder, target).holds(body) }
    })
    :count(binder, body) => :number(@count(binder, body, @store.targets()))
    :subject(chain) => :flag(chain.size == @suspects.size and @has_chosen_suspects(chain))
  }
}

// How many of these records meet a quantifier's condition.
internal spec fn World.count(self, binder: Binder, body: Node<R>, targets: [RecordId]) -> Int {
  decreases (weight(body), 2 + targets.size)
  claim 0 <= result <= targets.size

  last = targets.last() else return 0
  meets = @ranges_over(binder, last) and @choosing(binder, last).holds(body)
  @count(binder, body, targets[..targets.size - 1]) + Int(meets)
}

internal spec fn World.ranges_over(self, binder: Binder, target: RecordId) -> Bool {
  target.collection == binder.collection and @store.get(target) is not none
}

internal spec fn World.choosing(self, binder: Binder, target: RecordId) -> World<R> {
  World { ..self, chosen: @chosen.with_entry(binder.variable, target) }
}

internal spec fn World.read(self, variable: Int, field: Field<R>) -> Value {
  target = @chosen.get(variable) else return :absent
  record = @store.get(target) else return :absent
  field.value_in(target, record)
}

// Whether the chain's variables stand for the first suspects.
internal spec fn World.has_chosen_suspects(self, chain: [Binder]) -> Bool {
  chain.size <= @suspects.size and every i in 0..chain.size {
    @suspects[i].collection == chain[i].collection
      and id_in(@read(chain[i].variable, :id)) == @suspects[i].id
  }
}

// These two say why the recursions above end.

internal spec fn weight<R: Owned + Copy>(node: Node<R>) -> Int {
  claim result >= 1

  match node {
    :constant(_) | :field(..) | :subject(_) => 1
    :negation(inner) | :for_all(_, inner) | :count(_, inner) => 1 + weight(inner)
    :conjunction(parts) => 1 + total_weight(parts)
    :implication(a, b) | :equal(a, b) | :less(a, b) | :call(_, a, b) => 1 + weight(a) + weight(b)
  }
}

internal spec fn total_weight<R: Owned + Copy>(parts: [Node<R>]) -> Int {
  claim result >= 0
  claim every part in parts { weight(part) <= result }

  parts.sum(part => weight(part))
}
