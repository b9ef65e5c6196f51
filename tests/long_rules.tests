// A rule may be made from a table, with a part for each of its rows.

import standing { Model, constant }
import ./venue { Room, rooms, seats, shown }

const part_count = 20_000

test "a rule may allow any of thousands of values" {
  var model =
    Model.new([rooms.put("attic", Room { seats: 4 }), rooms.put("pit", Room { seats: -1 })])
  found = model.add_rule("listed", rooms.for_all(room => {
    var is_listed = room.field(seats).equals(constant(0))
    for n in 1..part_count {
      is_listed = is_listed.or(room.field(seats).equals(constant(n)))
    }

    is_listed
  }))

  expect shown(found) == ["#1 listed (rooms/pit), inherited"]
}
