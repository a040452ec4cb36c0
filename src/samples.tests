// Ports for the other tests: a small one whose clock starts at 0, so that times are plain numbers,
// and random ones.
import random
import ./logbook
import ./scenario { Scenario }
import ./tides { Tide }
import ./traffic { Rules }
import ./units { Meters, Minute, minute_text, parse_minute }

const last_minute = 5_259_491_999  // 9999-12-31 23:59

pub const usual_rules = Rules { under_keel: 1, headway: 10, convoy: 3, launch: 50, notice: 60 }

pub fn pilot(at: Int, name: Str, end: Str) -> Text { "{minute_text(at)},pilot,{name},{end},,,," }
pub fn off(at: Int, name: Str) -> Text { "{minute_text(at)},off,{name},,,,," }
pub fn on(at: Int, name: Str) -> Text { "{minute_text(at)},on,{name},,,,," }
pub fn priority(at: Int, name: Str) -> Text { "{minute_text(at)},priority,{name},,,,," }
pub fn surge(at: Int, height: Meters) -> Text { "{minute_text(at)},surge,,,,,,{height}" }

pub fn delay(at: Int, name: Str, ready: Int) -> Text {
  "{minute_text(at)},delay,{name},,,,{minute_text(ready)},"
}

pub fn arrive(
  at: Int,
  name: Str,
  end: Str,
  ready: Int? = none,
  draft: Meters = 5,
  minutes: Int = 30,
) -> Text {
  "{minute_text(at)},arrive,{name},{end},{draft},{minutes},{minute_text(ready else at)},"
}

pub fn close(at: Int, name: Str, closes: Int? = none, reopens: Int? = none, end: Str = "") -> Text {
  "{minute_text(at)},close,{name},{end},,,,,{time_cell(closes)},{time_cell(reopens)}"
}

pub fn open(at: Int, name: Str) -> Text { "{minute_text(at)},open,{name},,,,," }

fn time_cell(time: Int?) -> Text { minute_text(time else return "") }

// Only a log with a `close` gets the two columns for it.
pub fn log_text(lines: [Text]) -> Text {
  header = "time,event,name,end,draft,minutes,ready,surge"
  if not lines.any(line => line.contains(",close,")) { return "{header}\n" + lines.join("\n") }
  padded = lines.map(line => if line.contains(",close,") { "{line}" } else { "{line},," })
  "{header},closes,reopens\n" + padded.join("\n")
}

fn even_tides() -> List<Tide> {
  List.filled_by(9, i => Tide { at: i * 360, height: if i % 2 == 0 { 0 } else { 3.6 } })
}

// For two days, the depth goes from 10 m at 0 to 13.6 m at 360 and back every 720 minutes. A draft
// of 11.7 m has its meter to spare from 240 to 480.
pub fn port_with(lines: [Text], rules: Rules = usual_rules) -> Scenario {
  Scenario { tides: even_tides(), charted: 10, rules, log: logbook.parse(log_text(lines), 0, 2880) }
}

// About two days of tides, at the start of the calendar, at its end or in between. They're uneven
// in height and in spacing, and a few are only minutes or up to a day apart.
pub fn random_tides(edit rng: random.Rng) -> List<Tide> {
  if rng.below(8) == 0 { return even_tides() }

  var tides = List<Tide>(), at = 0, is_high = rng.below(2) == 0
  loop {
    height = if is_high { 200 + rng.below(250) } else { rng.below(200) - 80 }
    tides.push(Tide { at, height: Meters.units(height) })
    if at >= 2600 { break }
    is_high = not is_high
    at += match rng.below(12) {
      0 => 1 + rng.below(30)
      1 => 1 + rng.below(1440)
      else => 300 + rng.below(150)
    }
  }

  latest_start = last_minute - at
  start = [0, latest_start, rng.below(latest_start), rng.below(latest_start)][rng.below(4)]
  tides.map(tide => Tide { ..tide, at: start + tide.at })
}

pub fn table_text(tide_table: [Tide]) -> Text {
  "time,height\n" + tide_table.map(tide => "{minute_text(tide.at)},{tide.height}\n").join("")
}

pub fn gaps_in(tide_table: [Tide]) -> List<Int> {
  List.filled_by(tide_table.size - 1, i => tide_table[i + 1].at - tide_table[i].at)
}

// Made-up traffic, from quiet to overloaded. A draft of `even_draft` just floats at a height of 0.
fn random_log(edit rng: random.Rng, first: Minute, last: Minute, even_draft: Meters) -> List<Text> {
  var lines = List<Text>(), ready = List<Int>(), at = first + rng.below(2) * rng.below(300)
  ends = ["sea", "harbor"]
  var pilots = 1 + rng.below(4)
  for id in 0..pilots { lines.push(pilot(at, "p{id}", ends[rng.below(2)])) }

  pace = 5 + rng.below(40)
  for _ in 0..50 {
    at = min(at + rng.below(3) * rng.below(pace * 3), last)
    match rng.below(13) {
      0 => lines.push(surge(at, Meters.units(rng.below(160) - 100)))
      1 => lines.push(off(at, "p{rng.below(pilots)}"))
      2 | 3 => lines.push(on(at, "p{rng.below(pilots)}"))
      4 | 5 if not ready.is_empty() => {
        ship = ready.size - 1 - rng.below(min(ready.size, 4))
        ready[ship] = on_calendar(max(ready[ship], at) + rng.below(60))
        lines.push(delay(at, "s{ship}", ready[ship]))
      }
      6 if pilots < 4 and rng.below(3) == 0 => {
        lines.push(pilot(at, "p{pilots}", ends[rng.below(2)]))
        pilots += 1
      }
      else => {
        name = "s{ready.size}"
        ready.push(on_calendar(at + rng.below(2) * rng.below(120)))
        draft = even_draft + Meters.units(rng.below(680) - 300)
        minutes = if rng.below(20) == 0 { 1 + rng.below(200) } else { 10 + rng.below(50) }
        lines.push(arrive(at, name, ends[rng.below(2)], ready.last(), draft, minutes))
      }
    }
  }

  lines
}

fn on_calendar(minute: Int) -> Minute { min(minute, last_minute) }

// The lines of closures that may overlap, be ended early, be called off or outlast the table. Their
// names are used again.
fn random_closures(edit rng: random.Rng, first: Minute, last: Minute) -> List<Text> {
  var lines = List<Text>()
  for name in ["Fog", "Dredging", "Swell"] {
    var at = first + rng.below(500)
    for _ in 0..1 + rng.below(4) {
      if at > last or at == last_minute { break }
      closes = min(at + rng.below(2) * rng.below(300), last_minute - 1)
      length = 1 + rng.below([5, 60, 60, 200, 200, 400, 400, 4000][rng.below(8)])
      reopens: Int? = if rng.below(3) == 0 { none } else { on_calendar(closes + length) }
      end = ["", "", "sea", "harbor"][rng.below(4)]
      lines.push(close(at, name, if closes == at { none } else { closes }, reopens, end))

      opened = [at, closes, at + rng.below(200), closes + rng.below(length)][rng.below(4)]
      if opened <= last
          and opened < (reopens else last_minute)
          and rng.below(4) < 2 + Int(reopens is none) {
        lines.push(open(opened, name))
        at = opened
      } else {
        at = reopens else break
      }

      at += rng.below(2) * rng.below(400)
    }
  }

  lines
}

// Gives a few of the ships priority, or most of them: on arrival or later, and sometimes twice.
fn random_priorities(edit rng: random.Rng, traffic: [Text], last: Minute) -> List<Text> {
  var lines = List<Text>()
  rarity = 2 + rng.below(10)
  for line in traffic {
    [time, "arrive", name, ..] = line.split(',').list() else continue
    announced = parse_minute(time) else panic("every line starts with its time")
    for _ in 0..2 {
      if rng.below(rarity) == 0 {
        lines.push(priority(min(announced + rng.below(2) * rng.below(200), last), name))
      }
    }
  }

  lines
}

// A made-up port with its own tides and rules, and the lines that its log was read from.
pub fn random_port_and_lines(
  seed: u64,
  has_closures: Bool = false,
  has_priority: Bool = false,
) -> (Scenario, List<Text>) {
  var rng = random.new(seed)
  tides = random_tides(edit rng)
  charted = Meters.units(600 + rng.below(900))
  rules = Rules {
    under_keel: Meters.units(max(rng.below(340) - 40, 0)),
    headway: 1 + rng.below(15),
    convoy: 1 + rng.below(5),
    launch: 1 + rng.below(150),
    notice: 1 + rng.below(150),
  }

  (first, last) = (tides[0].at, tides[tides.size - 1].at)
  var lines = random_log(edit rng, first, last, charted - rules.under_keel)
  if has_closures { lines += random_closures(edit rng, first, last) }
  if has_priority { lines += random_priorities(edit rng, lines, last) }
  lines.sort_by(line => line.cut(',').0)

  (Scenario { tides, charted, rules, log: logbook.parse(log_text(lines), first, last) }, lines)
}

pub fn random_port(seed: u64, has_closures: Bool = false, has_priority: Bool = false) -> Scenario {
  random_port_and_lines(seed, has_closures, has_priority).0
}

// A run of turns for few pilots, who can seldom wait for the launch, and then bad news at
// minute 10.
pub fn upset_port(seed: u64, has_closure: Bool) -> Scenario {
  var rng = random.new(seed)
  ends = ["sea", "harbor"]
  pilots = 1 + rng.below(3)
  ready = List.filled_by(3 + rng.below(4), _ => 10 + rng.below(150))
  var lines = List.filled_by(pilots, id => pilot(0, "p{id}", ends[rng.below(2)]))
  for id, at in ready {
    draft: Meters = if rng.below(4) == 0 { 9 } else { 5 }
    lines.push(arrive(0, "s{id}", ends[rng.below(2)], at, draft, minutes: 5 + rng.below(25)))
  }

  for id, at in ready {
    if rng.below(4) == 0 { lines.push(delay(10, "s{id}", at + rng.below(30))) }
  }

  for id in 1..pilots {
    if rng.below(3) == 0 { lines.push(off(10, "p{id}")) }
  }

  if rng.below(4) == 0 { lines.push(surge(10, -0.3)) }
  lines.push(arrive(10, "newcomer", ends[rng.below(2)], minutes: 5 + rng.below(90)))
  if has_closure {
    closes = 10 + rng.below(100)
    end = ["", "sea", "harbor"][rng.below(3)]
    lines.push(close(10, "Fog", closes, closes + 1 + rng.below(30), end))
  }

  port_with(lines, Rules { ..usual_rules, launch: 40 + rng.below(160), notice: 200 })
}

// Ships that mostly bring each other's pilots. Bad news comes in several minutes, mostly for the
// inbound ones, and newcomers want the pilots. Its times are short, so that every minute can be
// tried.
pub fn relay_port(edit rng: random.Rng) -> Scenario {
  ends = ["sea", "harbor"]
  pilots = 1 + rng.below(2) * rng.below(3)
  var lines = List.filled_by(pilots, id => pilot(0, "p{id}", ends[Int(rng.below(6) == 0)]))
  sides = List.filled_by(4 + rng.below(6), id => (id + Int(rng.below(10) == 0)) % 2)
  var ready = List<Int>()
  for id, side in sides {
    ready.push((ready.last() else 0) + 3 + rng.below(7))
    draft: Meters = if rng.below(4) == 0 { 9 } else { 5 }
    lines.push(arrive(0, "s{id}", ends[side], ready[id], draft, minutes: 1 + rng.below(4)))
  }

  for at in 1..=3 {
    for id, side in sides {
      if rng.below([2, 10][side]) > 0 { continue }
      ready[id] += rng.below([3, 3, 3, 15, 200][rng.below(5)])
      lines.push(delay(at, "s{id}", ready[id]))
    }

    closes = at + rng.below(40)
    lines.push(match rng.below(6) {
      0 if pilots > 1 => off(at, "p{rng.below(pilots)}")
      1 => surge(at, Meters.units(-rng.below(20)))
      2 => close(at, "c{at}", closes, closes + 1 + rng.below(8), ends[rng.below(2)])
      else => on(at, "p{rng.below(pilots)}")
    })

    if rng.below(2) == 0 {
      lines.push(arrive(at, "n{at}", "sea", minutes: 1 + rng.below(20)))
    }
  }

  (headway, launch, notice) = (1 + rng.below(2), 6 + rng.below(25), 1 + rng.below(100))
  port_with(lines, Rules { ..usual_rules, headway, launch, notice })
}
