// A small port for the other tests. Its clock starts at 0, so that times are plain numbers.
import ./logbook
import ./scenario { Scenario }
import ./tides { Tide }
import ./traffic { Passage, Rules }
import ./units { minute_text }

pub const usual_rules = Rules { under_keel: 1, headway: 10, convoy: 3, launch: 50, notice: 60 }

pub fn pilot(at: Int, name: Str, end: Str) -> Text { "{minute_text(at)},pilot,{name},{end},,,," }
pub fn off(at: Int, name: Str) -> Text { "{minute_text(at)},off,{name},,,,," }
pub fn on(at: Int, name: Str) -> Text { "{minute_text(at)},on,{name},,,,," }
pub fn surge(at: Int, height: units.Meters) -> Text { "{minute_text(at)},surge,,,,,,{height}" }

pub fn delay(at: Int, name: Str, ready: Int) -> Text {
  "{minute_text(at)},delay,{name},,,,{minute_text(ready)},"
}

pub fn arrive(
  at: Int,
  name: Str,
  end: Str,
  ready: Int? = none,
  draft: units.Meters = 5,
  minutes: Int = 30,
) -> Text {
  "{minute_text(at)},arrive,{name},{end},{draft},{minutes},{minute_text(ready else at)},"
}

// For two days, the depth goes from 10 m at 0 to 13.6 m at 360 and back every 720 minutes. A draft
// of 11.7 m has its meter to spare from 240 to 480.
pub fn port_with(lines: [Text], rules: Rules = usual_rules) -> Scenario {
  header = "time,event,name,end,draft,minutes,ready,surge\n"
  Scenario {
    tides: List.filled_by(9, i => Tide { at: i * 360, height: if i % 2 == 0 { 0 } else { 3.6 } }),
    charted: 10,
    rules,
    log: logbook.parse(header + lines.join("\n"), 0, 2880),
  }
}

// Lists passages as in "Tern 40 Ada, Gull 50 Ben".
pub fn turns(scenario: Scenario, passages: [Passage]) -> Text {
  log = scenario.log
  passages
    .map(each => "{log.calls[each.ship.id].name} {each.enters} {log.pilots[each.pilot].name}")
    .join(", ")
}
