// The model that the tests of saving and undoing begin with.

import standing { Change, Model, NamedRule }
import ./venue { Record, Room, book, has_guests, has_room, rooms }

pub fn first_records() -> List<Change<Record>> {
  [rooms.put("hall", Room { seats: 50 }), book("choir", "attic", 5), book("drama", "hall", 0)]
}

pub fn both_rules() -> List<NamedRule<Record>> {
  [("room exists", has_room()), ("has guests", has_guests())]
}

// It has two inherited violations, and one from its only edit.
pub fn rota() -> Model<Record> {
  var model = Model.new(first_records())
  for (name, rule) in both_rules() { model.add_rule(name, rule) }
  model.apply("book yoga", [book("yoga", "gym", 8)])
  model
}

pub const choir = "#1 room exists (bookings/choir), inherited"
pub const drama = "#2 has guests (bookings/drama), inherited"
pub const yoga = "#3 room exists (bookings/yoga), from edit 1: book yoga"
