import system { FakeLog, FakeStdout }

test "the demo tells new problems from the inherited one" {
  var stdout = FakeStdout.new()
  status = with Console = edit stdout, Log = FakeLog.new() { main() }
  expect status == 0
  expect stdout.out.utf8_lossy().trim_end() == """
    At the start:
      #1 everyone has a seat (bookings/choir, rooms/attic), inherited
    Book chess:
      opened #2 door codes differ (bookings/chess, bookings/yoga), from edit 1: book chess
    What if the choir moved to the hall?
      would open no double booking (bookings/choir, bookings/yoga)
      would close everyone has a seat (bookings/choir, rooms/attic)
    Move it, in strict mode:
      refused: the edit would break no double booking (bookings/choir, bookings/yoga)
    Move it, and start an hour later:
      closed #1 everyone has a seat (bookings/choir, rooms/attic), inherited
    New since the start:
      #2 door codes differ (bookings/chess, bookings/yoga), from edit 1: book chess
    """
}
