// A rule may be made from a table, with a part for each of its rows.

import standing { Condition, Model, constant }
import ./venue { Record, Room, rooms, seats, shown }

const part_count = 20_000

test "a rule may allow any of thousands of values" {
  var model =
    Model.new([rooms.put("attic", Room { seats: 4 }), rooms.put("pit", Room { seats: -1 })])
  found = model.add_rule("listed", rooms.for_all(room => {
    var is_listed = room.field(seats).equals(constant(0))
    for n in 1..part_count {
      is_listed = is_listed.or(room.field(seats).equals(constant(n)))
    }

    is_listed
  }))

  expect shown(found) == ["#1 listed (rooms/pit), inherited"]
}

type Joiner = every_part | some_part

fn joined(
  joiner: Joiner,
  take a: Condition<Record>,
  take b: Condition<Record>,
) -> Condition<Record> {
  if joiner == :every_part { a.and(b) } else { a.or(b) }
}

test "thousands of parts may be joined either way, at either end, anywhere in a rule" {
  set_time_limit(120s)
  joiner = each(Joiner.all)
  is_added_last = each(true, false)
  is_nested = each(true, false)

  is_allowed = rooms.for_all(room => {
    var whole = room.id().equals(constant("attic"))
    for n in 1..part_count {
      is_n = room.field(seats).equals(constant(n))
      part = if joiner == :every_part { is_n.negated() } else { is_n }
      whole = if is_added_last { joined(joiner, whole, part) } else { joined(joiner, part, whole) }
    }

    whole
  })

  var model = Model.new([rooms.put("attic", Room { seats: 0 })])
  model.add_rule("allowed", if is_nested { is_allowed.negated().negated() } else { is_allowed })
  expect model.violation_count() == 0

  last = Room { seats: part_count - 1 }
  expect model.preview([rooms.put("attic", last)]).opens.size == Int(joiner == :every_part)
  expect model.preview([rooms.put("pit", Room { seats: -1 })]).opens.size == 1
}
