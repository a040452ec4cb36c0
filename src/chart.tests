import ./samples { arrive, close, open, pilot, port_with, random_port }
import ./tides

fn compared_with(lines: [Text]) -> Comparison {
  comparison.compare(port_with([pilot(0, "Eve", "harbor"), pilot(0, "Ada", "sea")] + lines))
}

test "a missed tide is drawn in the lane of the scheduler that missed it" {
  compared = compared_with([arrive(430, "X", "harbor"), arrive(430, "<Deep>", "sea", draft: 11.7)])
  expect sheets(compared) == [Sheet { start: 420, end: 1020 }]
  picture = svg(compared)
  expect picture.contains("2 of 2 passages differ. Tides missed: 1 old, 0 new.")
  expect picture.count("<title>Missed tide") == 1
  expect picture.contains("<rect x='18' y='5' width='36' height='8' fill='{missed_color}'/>")
  expect picture.contains("<rect x='972' y='5' width='54' height='8' fill='{color(:legacy)}'/>")
  expect picture.contains(
    "<rect x='18' y='15' width='54' height='8' fill='{color(:replacement)}'/>"
  )
  expect picture.contains("&lt;Deep&gt;") and not picture.contains("<Deep>")
}

test "a passage is drawn from its own end to the other, and so is a launch" {
  picture = svg(comparison.compare(port_with([pilot(0, "Eve", "harbor"), arrive(0, "A", "sea")])))
  expect picture.contains(
    "<line x1='0' y1='80' x2='270' y2='0' stroke='{color(:legacy)}' stroke-width='2'"
  )
  expect picture.contains(
    "<line x1='450' y1='80' x2='720' y2='0' stroke='{color(:replacement)}' stroke-width='2'"
  )
  expect picture.contains(
    "<line x1='0' y1='0' x2='450' y2='80' stroke='{same_color}' stroke-width='1' stroke-dasharray='3'/>"
  )
}

test "with nothing to show, there's still one sheet" {
  lines: List<Text> =
    each([], [arrive(0, "Late", "sea", 5000)], [arrive(0, "X", "harbor"), arrive(2000, "A", "sea")])
  expect svg(compared_with(lines)).count(">From ") == 1
}

test "a closure is shaded and labeled for both schedulers, as it turned out" {
  compared = compared_with([
    arrive(0, "X", "harbor"),
    close(0, "<Swell>", 10, 500, "sea"),
    open(20, "<Swell>"),
    close(40, "Divers", reopens: 55, end: "harbor"),
    close(50, "Fog", reopens: each(none, 5_000_000_000)),
  ])
  expect sheets(compared) == [Sheet { start: 0, end: 60 }]
  picture = svg(compared)
  for (label, x, width) in [
    ("&lt;Swell&gt;, inbound", 180, 180),
    ("Divers, outbound", 720, 270),
    ("Fog", 900, 180),
  ] {
    expect picture.count(">{label}</text>") == 2
    expect picture.count("<rect x='{x}' y='0' width='{width}' height='80'") == 2
  }
}

test "a closure that's called off, or starts after the last sheet, leaves the chart as it was" {
  lines = [arrive(0, "X", "harbor")]
  news: List<Text> = each([close(0, "Fog", 40), open(40, "Fog")], [close(0, "Fog", 2881)])
  expect svg(compared_with(lines + news)) == svg(compared_with(lines))
}

test "a closure gets a sheet before the first ship and after the last, though none differs" {
  compared = compared_with([
    close(70, "Fog", reopens: 80),
    arrive(600, "X", "harbor"),
    close(2000, "Dredging"),
  ])
  expect sheets(compared) == [Sheet { start: 60, end: 1500 }, Sheet { start: 1500, end: 2940 }]
  expect svg(compared).count(each(">Fog</text>", ">Dredging</text>")) == 2
}

test "each day of a closure has a sheet, unless it outlasts the table" {
  (reopens, days) = each((1440, 1), (1441, 2), (2880, 2), (2881, 1))
  compared = compared_with([close(0, "Fog", 0, reopens), arrive(0, "X", "harbor")])
  expect sheets(compared).size == days and svg(compared).count(">Fog</text>") == 2 * days
}

test "every passage that differs, missed tide and closure is on some sheet" (seed: u64) {
  compared = comparison.compare(
    random_port(seed, has_closures: each(false, true), has_priority: each(false, true))
  )
  picture = svg(compared)
  for stoppage in compared.stoppages {
    if stoppage.closure is some(closure) and closure.closes < compared.water.end() {
      expect picture.count("closed from {minute_text(closure.closes)}") >= 2
    }
  }

  for voyage in compared.voyages {
    if voyage.differs() { expect picture.contains("<title>{voyage.call.name}</title>") }
    for window in voyage.legacy.missed + voyage.replacement.missed {
      expect picture.contains("last chance {minute_text(window.last_chance)}")
    }
  }
}

test "a tide table can start partway through an hour" {
  var scenario = port_with([])
  scenario.tides = [tides.Tide { at: 20, height: 1 }, tides.Tide { at: 21, height: 1 }]
  expect svg(comparison.compare(scenario)).contains("points='360,80 360,0.0 378,0.0 378,80'")
}
