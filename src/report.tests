import ./samples { arrive, close, open, pilot, port_with, surge }

// A surge catches Deep under way. X keeps its turn in the new queue, which costs Late its tide, and
// in the old one Last is held up by Y until the table runs out. Huge can never go.
test "each scheduler's hazards, missed tides and ships left waiting are its own" {
  scenario = port_with([
    pilot(0, "Ada", "sea"),
    pilot(0, "Eve", "harbor"),
    arrive(0, "Huge", "sea", draft: 13),
    arrive(0, "Deep", "sea", draft: 11.7),
    surge(250, -0.5),
    surge(300, 0),
    arrive(400, "X", "harbor", 430),
    arrive(410, "Late", "sea", draft: 11.7),
    arrive(2820, "Y", "harbor"),
    arrive(2825, "Last", "harbor"),
  ])
  expect text(comparison.compare(scenario), false) == """
                              Old    New
    Ships through               4      5
    Still waiting               2      1
    Minutes waited          3,195  3,675
    Tides missed                0      1
    Pilot at the wrong end      1      0
    Caught by a surge           1      1

    Passages that differ: 3 of 6
    Ship  Heading   Due               Old entry, pilot      New entry, pilot      Change
    X     outbound  0000-01-01 07:10  0000-01-01 07:30 Ada  0000-01-01 07:10 Ada  0h20 earlier
    Late  inbound   0000-01-01 06:50  0000-01-01 06:50 Eve  0000-01-01 16:00 Ada  9h10 later
    Last  outbound  0000-01-02 23:05  still waiting         0000-01-02 23:10 Eve  only in new

    Missed tides
    Ship  First chance      Last chance       Missed by
    Late  0000-01-01 06:50  0000-01-01 07:30  New

    Hazards
    Ship  In   Entry, pilot          Hazard
    Deep  Old  0000-01-01 04:00 Ada  Caught by a surge
    Late  Old  0000-01-01 06:50 Eve  Pilot at the wrong end
    Deep  New  0000-01-01 04:00 Ada  Caught by a surge

    """
}

test "the totals end with a row for closures only if the log has one, even if it's called off" {
  expect totals(comparison.compare(port_with([]))).ends_with("Caught by a surge         0    0\n")
  expect totals(comparison.compare(port_with([close(0, "Fog"), open(0, "Fog")])))
    .ends_with("Caught by a closure       0    0\n")
}
