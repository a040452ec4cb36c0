import ./samples { arrive, pilot, port_with, random_port }
import ./tides

fn compared_with(lines: [Text]) -> Comparison {
  comparison.compare(port_with([pilot(0, "Eve", "harbor"), pilot(0, "Ada", "sea")] + lines))
}

test "a missed tide is drawn in the lane of the scheduler that missed it" {
  compared = compared_with([arrive(430, "X", "harbor"), arrive(430, "<Deep>", "sea", draft: 11.7)])
  expect sheets(compared) == [Sheet { start: 420, end: 1020 }]
  picture = svg(compared)
  expect picture.contains("2 of 2 passages differ. Tides missed: 1 old, 0 new.")
  expect picture.count("<title>Missed tide") == 1
  expect picture.contains("<rect x='18' y='5' width='36' height='8' fill='{missed_color}'/>")
  expect picture.contains("<rect x='972' y='5' width='54' height='8' fill='{color(:legacy)}'/>")
  expect picture.contains(
    "<rect x='18' y='15' width='54' height='8' fill='{color(:replacement)}'/>"
  )
  expect picture.contains("&lt;Deep&gt;") and not picture.contains("<Deep>")
}

test "a passage is drawn from its own end to the other, and so is a launch" {
  picture = svg(comparison.compare(port_with([pilot(0, "Eve", "harbor"), arrive(0, "A", "sea")])))
  expect picture.contains(
    "<line x1='0' y1='80' x2='270' y2='0' stroke='{color(:legacy)}' stroke-width='2'"
  )
  expect picture.contains(
    "<line x1='450' y1='80' x2='720' y2='0' stroke='{color(:replacement)}' stroke-width='2'"
  )
  expect picture.contains(
    "<line x1='0' y1='0' x2='450' y2='80' stroke='{same_color}' stroke-width='1' stroke-dasharray='3'/>"
  )
}

test "with nothing to show, there's still one sheet" {
  lines: List<Text> =
    each([], [arrive(0, "Late", "sea", 5000)], [arrive(0, "X", "harbor"), arrive(2000, "A", "sea")])
  expect svg(compared_with(lines)).count(">From ") == 1
}

test "every passage that differs and every missed tide is on some sheet" (seed: u64) {
  compared = comparison.compare(random_port(seed))
  picture = svg(compared)
  for voyage in compared.voyages {
    if voyage.differs() { expect picture.contains("<title>{voyage.call.name}</title>") }
    for window in voyage.legacy.missed + voyage.replacement.missed {
      expect picture.contains("last chance {minute_text(window.closes)}")
    }
  }
}

test "a tide table can start partway through an hour" {
  var scenario = port_with([])
  scenario.tides = [tides.Tide { at: 20, height: 1 }, tides.Tide { at: 21, height: 1 }]
  expect svg(comparison.compare(scenario)).contains("points='360,80 360,0.0 378,0.0 378,80'")
}
