import standing { Model }
import ./venue { Booking, Room, bookings, rooms }

test "each collection has its own ids, and gives back its own type" {
  model = Model.new([
    rooms.put("2", Room { seats: 8 }),
    rooms.put("1", Room { seats: 4 }),
    bookings.put("1", Booking { room: "2" }),
  ])

  expect model.get(rooms, "1") == Room { seats: 4 }
  expect model.get(bookings, "1") == Booking { room: "2" }
  expect model.get(bookings, "2") is none
  expect model.ids(rooms) == ["1", "2"] and model.ids(bookings) == ["1"]
}
