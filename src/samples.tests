// A small port for the other tests. Its clock starts at 0, so that times are plain numbers.
import random
import ./conditions { Conditions }
import ./logbook
import ./scenario { Scenario }
import ./tides { Tide }
import ./traffic { Passage, Rules }
import ./units { minute_text }

pub const usual_rules = Rules { under_keel: 1, headway: 10, convoy: 3, launch: 50, notice: 60 }

pub fn pilot(at: Int, name: Str, end: Str) -> Text { "{minute_text(at)},pilot,{name},{end},,,," }
pub fn off(at: Int, name: Str) -> Text { "{minute_text(at)},off,{name},,,,," }
pub fn on(at: Int, name: Str) -> Text { "{minute_text(at)},on,{name},,,,," }
pub fn surge(at: Int, height: units.Meters) -> Text { "{minute_text(at)},surge,,,,,,{height}" }

pub fn delay(at: Int, name: Str, ready: Int) -> Text {
  "{minute_text(at)},delay,{name},,,,{minute_text(ready)},"
}

pub fn arrive(
  at: Int,
  name: Str,
  end: Str,
  ready: Int? = none,
  draft: units.Meters = 5,
  minutes: Int = 30,
) -> Text {
  "{minute_text(at)},arrive,{name},{end},{draft},{minutes},{minute_text(ready else at)},"
}

// For two days, the depth goes from 10 m at 0 to 13.6 m at 360 and back every 720 minutes. A draft
// of 11.7 m has its meter to spare from 240 to 480.
pub fn port_with(lines: [Text], rules: Rules = usual_rules) -> Scenario {
  header = "time,event,name,end,draft,minutes,ready,surge\n"
  Scenario {
    tides: List.filled_by(9, i => Tide { at: i * 360, height: if i % 2 == 0 { 0 } else { 3.6 } }),
    charted: 10,
    rules,
    log: logbook.parse(header + lines.join("\n"), 0, 2880),
  }
}

// Lists passages as in "Tern 40 Ada, Gull 50 Ben".
pub fn turns(scenario: Scenario, passages: [Passage]) -> Text {
  log = scenario.log
  passages
    .map(each => "{log.calls[each.ship.id].name} {each.enters} {log.pilots[each.pilot].name}")
    .join(", ")
}

// Two days of made-up traffic, from quiet to overloaded, with rules to match.
pub fn random_port(seed: u64) -> Scenario {
  var rng = random.new(seed), lines = List<Text>(), ready = List<Int>(), at = 0
  ends = ["sea", "harbor"]
  pilots = 1 + rng.below(4)
  for id in 0..pilots { lines.push(pilot(0, "p{id}", ends[rng.below(2)])) }

  pace = 5 + rng.below(40)
  for _ in 0..50 {
    at = min(at + rng.below(3) * rng.below(pace * 3), 2880)
    match rng.below(12) {
      0 => lines.push(surge(at, units.Meters.units(rng.below(160) - 100)))
      1 => lines.push(off(at, "p{rng.below(pilots)}"))
      2 | 3 => lines.push(on(at, "p{rng.below(pilots)}"))
      4 | 5 if not ready.is_empty() => {
        ship = ready.size - 1 - rng.below(min(ready.size, 4))
        ready[ship] = max(ready[ship], at) + rng.below(60)
        lines.push(delay(at, "s{ship}", ready[ship]))
      }
      else => {
        ready.push(at + rng.below(2) * rng.below(120))
        draft = units.Meters.units(600 + rng.below(680))
        lines.push(
          arrive(
            at,
            "s{ready.size - 1}",
            ends[rng.below(2)],
            ready.last(),
            draft,
            10 + rng.below(50),
          )
        )
      }
    }
  }

  port_with(lines, Rules {
    under_keel: 1,
    headway: 1 + rng.below(15),
    convoy: 1 + rng.below(5),
    launch: 1 + rng.below(150),
    notice: 1 + rng.below(150),
  })
}

// Tries every way to give the passages from `place` on a pilot.
pub fn can_be_staffed(conditions: Conditions, take plan: List<Passage>, place: Size = 0) -> Bool {
  if place == plan.size { return true }
  for pilot in 0..conditions.pilots.size {
    plan[place].pilot = pilot
    if conditions.allow(plan[..=place]) and can_be_staffed(conditions, plan, place + 1) {
      return true
    }
  }

  false
}
