// Keeps a list such as "isn't 0, and isn't 1, …" in one piece when an `and` is split. Each clause
// holds its own partial results, so one for each value would multiply a rule's time and memory.

part of syntax

// Parts with one topic lose no index or filter by being checked together.
type Topic<R: Owned> =
  | fields_of(List<Int>)  // Each comparison reads just these variables.
  | values_of(Node<R>)    // Each forbids a value of this term, which has a count in it.

// Topics can't be hashed, so a part is only compared with this many of the latest.
const topics_compared = 100

// The parts of an `and`, with those that have one topic put together as one.
fn gathered<R: Owned + Copy>(parts: [Node<R>]) -> List<Node<R>> {
  claim rewords(:conjunction(result), :conjunction(parts))

  var pieces = List<Node<R>>(), topics = List<Topic<R>>(), lists = List<List<Node<R>>>()
  for done, part in parts {
    invariant are_shared_out(parts[..done], pieces, lists), lists.size == topics.size

    topic = part.topic(true) else {
      pieces.push(part)
      continue
    }

    start = max(topics.size - topics_compared, 0)
    if topics[start..].find(topic) is some(at) {
      lists[start + at].push(part)
    } else {
      topics.push(topic)
      lists.push([part])
    }
  }

  spec all = lists
  for done, list in take lists {
    invariant are_shared_out(parts, pieces, all[done..])

    pieces.push(as_one_part(list))
  }

  pieces
}

// A part that's alone in its topic may still be split. No part that has a topic is worth opening.
fn as_one_part<R: Owned + Copy>(take parts: List<Node<R>>) -> Node<R> {
  claim rewords(result, :conjunction(old parts))

  if parts.size == 1 { parts.remove(0) } else { kept_together(parts) }
}

// The topic of this condition, or of its negation if it isn't `wanted`. It has none if it needs a
// clause of its own: for a quantifier, a join, or filters on different records.
fn Node.topic<R: Owned + Copy>(self, wanted: Bool) -> Topic<R>? {
  match self {
    :negation(inner) => inner.topic(not wanted)
    :conjunction(parts) => {
      first = try parts.first()?.topic(wanted)
      if parts[1..].all(part => part.topic(wanted) == first) { first } else { none }
    }
    :implication(guard, rest) => {
      first = try guard.topic(not wanted)
      if rest.topic(wanted) == first { first } else { none }
    }
    :equal(term, :constant(_)) if not wanted and term.height() > 0 => :values_of(term)
    :equal(:constant(_), term) if not wanted and term.height() > 0 => :values_of(term)
    _ if @height() > 0 or @is_worth_opening(wanted) => none
    else => :fields_of(Set.of(@variables()).keys().sorted())
  }
}
