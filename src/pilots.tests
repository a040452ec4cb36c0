import ./traffic { Ship }

const outbound = Passage {
  ship: Ship { id: 7, from: :harbor, draft: 5, minutes: 30 },
  enters: 100,
  pilot: 0,
}

const crossing = Trip { from: :sea, starts: 50, ends: 100, ship: none }

test "a pilot at the other end needs time for the launch" {
  expect Position { end: :harbor, free_at: 100 }.can_meet(outbound, 50)
  expect not Position { end: :harbor, free_at: 101 }.can_meet(outbound, 50)
  expect Position { end: :sea, free_at: 50 }.can_meet(outbound, 50)
  expect not Position { end: :sea, free_at: 51 }.can_meet(outbound, 50)
}

test "a pilot crosses to a ship, and ends up where it does" {
  var pilot = Pilot(:sea)
  pilot.is_on_duty = true
  pilot.take_through(outbound, 50)
  expect pilot.trips == [crossing, Trip { from: :harbor, starts: 100, ends: 130, ship: 7 }]
  expect pilot.position == Position { end: :sea, free_at: 130 }
}

test "the launch leaves at the last minute" {
  var pilot = Pilot(:sea)
  pilot.wait(50, outbound, 50)
  expect pilot.trips == [] and pilot.position == Position { end: :sea, free_at: 50 }
  pilot.wait(51, outbound, 50)
  expect pilot.trips == [crossing] and pilot.position == Position { end: :harbor, free_at: 100 }
}
