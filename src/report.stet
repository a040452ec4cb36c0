// The comparison as text.
import unicode { Align }
import ./comparison { Comparison, Hazard, Outcome, Scheduler, Voyage }
import ./units { duration_text, minute_text }

pub fn text(compared: Comparison, lists_all: Bool) -> Text {
  sections = [
    totals(compared),
    passages(compared, lists_all),
    missed_tides(compared),
    hazards(compared),
    lost_turns(compared),
  ]
  sections.filter(each => not each.is_empty()).join("\n")
}

fn totals(compared: Comparison) -> Text {
  var rows: List<List<Text>> = [
    ["", Scheduler.legacy.label, Scheduler.replacement.label],
    total_row(compared, "Ships through", fared => Int(fared.passage is not none)),
    total_row(compared, "Still waiting", fared => Int(fared.passage is none)),
    total_row(compared, "Minutes waited", fared => fared.wait),
    total_row(compared, "Tides missed", fared => fared.missed.size),
  ]
  for hazard in Hazard.all {
    if hazard is :caught_by_closure and compared.stoppages.is_empty() { continue }
    rows.push(total_row(compared, hazard.text, fared => Int(fared.hazards.has(hazard))))
  }

  unicode.format_table(rows, [:left, :right, :right])
}

fn total_row(compared: Comparison, title: Str, amount: fn(Outcome) -> Int) -> List<Text> {
  var row: List<Text> = [title]
  for scheduler in Scheduler.all {
    row.push(compared.voyages.sum(voyage => amount(voyage.under(scheduler))).with_commas())
  }

  row
}

fn passages(compared: Comparison, lists_all: Bool) -> Text {
  var rows = List<List<Text>>()
  for voyage in compared.voyages {
    if not lists_all and not voyage.differs() { continue }
    rows.push([
      voyage.call.name,
      voyage.call.ship.from.heading,
      minute_text(voyage.call.ready),
      entry_text(compared, voyage.legacy),
      entry_text(compared, voyage.replacement),
      change_text(voyage),
    ])
  }

  title = "Passages that differ: {compared.voyages.count(voyage => voyage.differs())} of {compared.voyages.size}"
  if rows.is_empty() { return "{title}\n" }
  section(title, ["Ship", "Heading", "Due", "Old entry, pilot", "New entry, pilot", "Change"], rows)
}

pub fn entry_text(compared: Comparison, fared: Outcome) -> Text {
  passage = fared.passage else return "still waiting"
  "{minute_text(passage.enters)} {compared.pilot_names[passage.pilot]}"
}

pub fn change_text(voyage: Voyage) -> Text {
  match (voyage.legacy.passage?.enters, voyage.replacement.passage?.enters) {
    (some(was), some(now)) if now < was => "{duration_text(was - now)} earlier"
    (some(was), some(now)) if now > was => "{duration_text(now - was)} later"
    (none, some(_)) => "only in new"
    (some(_), none) => "only in old"
    else => "same"
  }
}

fn missed_tides(compared: Comparison) -> Text {
  var rows = List<List<Text>>()
  for voyage in compared.voyages {
    for window in Set.of(voyage.legacy.missed + voyage.replacement.missed) {
      missed_by = Scheduler.all.filter(scheduler => voyage.under(scheduler).missed.has(window))
      rows.push([
        voyage.call.name,
        minute_text(window.first_chance),
        minute_text(window.last_chance),
        missed_by.map(scheduler => scheduler.label).join(", "),
      ])
    }
  }

  section("Missed tides", ["Ship", "First chance", "Last chance", "Missed by"], rows)
}

fn hazards(compared: Comparison) -> Text {
  var rows = List<List<Text>>()
  for scheduler in Scheduler.all {
    for voyage in compared.voyages {
      fared = voyage.under(scheduler)
      for hazard in fared.hazards {
        rows.push([voyage.call.name, scheduler.label, entry_text(compared, fared), hazard.text])
      }
    }
  }

  section("Hazards", ["Ship", "In", "Entry, pilot", "Hazard"], rows)
}

fn lost_turns(compared: Comparison) -> Text {
  var rows = List<List<Text>>()
  for lost in compared.lost_turns {
    name = compared.voyages[lost.turn.ship.id].call.name
    rows.push([name, minute_text(lost.turn.enters), minute_text(lost.at), lost.reason.text])
  }

  section("Turns that the new scheduler withdrew", ["Ship", "Turn", "Withdrawn", "Because"], rows)
}

// A section with no rows is left out.
fn section(title: Str, take columns: List<Text>, take rows: List<List<Text>>) -> Text {
  if rows.is_empty() { return "" }
  rows.insert(0, columns)
  "{title}\n{unicode.format_table(rows, [])}"
}
