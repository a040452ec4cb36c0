// Checks whole replays against the rules in NOTES.md. The checks read the log and the depths for
// themselves, and share no code with the schedulers.
import ./models { meets_closure }
import ./old_harbor
import ./replays { predicted_water, replayed }
import ./samples { random_port }
import ./scenario { Scenario }
import ./traffic { Bulletin, News, Passage, Ship }
import ./units { Meters }
import ./water { Water }

fn heard_by(scenario: Scenario, minute: Int) -> List<News> {
  scenario.log.bulletins
    .filter(bulletin => bulletin.at <= minute)
    .flat_map(bulletin => bulletin.news)
}

fn is_ready(heard: [News], ship: Ship, minute: Int) -> Bool {
  heard.any(news => news is :arrival(which, ready) and which == ship and ready <= minute)
    and not heard.any(news => news is :delay(id, ready) and id == ship.id and ready > minute)
}

fn floats(scenario: Scenario, heard: [News], water: Water, ship: Ship, enters: Int) -> Bool {
  var surge: Meters = 0
  for news in heard {
    if news is :surge(height) { surge = height }
  }

  first = enters - scenario.tides[0].at
  needed = ship.draft + scenario.rules.under_keel
  first + ship.minutes < water.depths.size
    and water.depths[first..=first + ship.minutes].all(depth => depth + surge >= needed)
}

fn is_on_duty(heard: [News], pilot: Int) -> Bool {
  heard.last_where(news => news is :duty(id, _) and id == pilot) is some(:duty(_, true))
}

fn expect_safe(scenario: Scenario, water: Water, passages: [Passage]) {
  headway = scenario.rules.headway
  for i, Passage { ship, enters, pilot } in passages {
    heard = heard_by(scenario, enters)
    expect is_ready(heard, ship, enters) and floats(scenario, heard, water, ship, enters)
    expect is_on_duty(heard, pilot)
    expect not meets_closure(scenario, enters, ship, enters)
    for other in passages[..i] {
      other_leaves = other.enters + other.ship.minutes
      expect other.ship.id != ship.id
      expect other.ship.from == ship.from or other_leaves + headway <= enters
      expect other.enters + headway <= enters and other_leaves + headway <= enters + ship.minutes
      expect other.pilot != pilot or other_leaves <= enters
    }
  }
}

test "every ship that sails is ready, has water, isn't barred, and meets no other" (seed: u64) {
  scenario = random_port(seed, has_closures: each(false, true), has_priority: each(false, true))
  expect_safe(scenario, predicted_water(scenario), replayed(scenario).passages)
}

test "the old queue's passages are safe, and it leaves no ship that could have gone" (seed: u64) {
  scenario = random_port(seed, has_closures: each(false, true), has_priority: each(false, true))
  water = predicted_water(scenario)
  passages = old_harbor.replay(scenario)
  expect_safe(scenario, water, passages)
  last_leaves = passages.last()?.leaves() else 0
  expect_none_left(scenario, water, passages, last_leaves + scenario.rules.headway)
}

test "every ship has a pilot who was on duty, and had got to its end" (seed: u64) {
  scenario = random_port(seed, has_closures: each(false, true), has_priority: each(false, true))
  replay = replayed(scenario)
  for id, posting in scenario.log.pilots {
    var end = posting.end
    var free_at: Int = posting.since
    var jobs = replay.passages.filter(passage => passage.pilot == id)
    for trip in replay.pilots[id].trips {
      expect trip.from == end and trip.starts >= free_at
      expect is_on_duty(heard_by(scenario, trip.starts), id)
      end = if end == :sea { :harbor } else { :sea }
      if trip.ship is none {
        free_at = trip.starts + scenario.rules.launch
      } else {
        job = jobs.remove(0)
        expect job.enters == trip.starts and job.ship.from == trip.from
        free_at = job.enters + job.ship.minutes
      }
    }

    expect jobs == []
  }
}

// No ship that's still waiting could have entered after the last news, from `free_at` on.
fn expect_none_left(scenario: Scenario, water: Water, passages: [Passage], free_at: Int) {
  heard = heard_by(scenario, water.end())
  if not any pilot in 0..scenario.log.pilots.size { is_on_duty(heard, pilot) } { return }

  last_news = scenario.log.bulletins.last()?.at else 0
  for call in scenario.log.calls {
    if passages.any(passage => passage.ship == call.ship) { continue }
    for minute in max(free_at, last_news)..water.end() {
      expect not (is_ready(heard, call.ship, minute)
        and floats(scenario, heard, water, call.ship, minute)
        and not meets_closure(scenario, minute, call.ship, minute))
    }
  }
}

test "no ship is left behind that could have gone once all was quiet" (seed: u64) {
  scenario = random_port(seed, has_closures: each(false, true), has_priority: each(false, true))
  replay = replayed(scenario)
  last_busy = (
    scenario.log.bulletins.map(bulletin => Int(bulletin.at))
      + replay.pilots.flat_map(pilot => pilot.trips.map(trip => trip.ends))
  ).max() else 0
  free_at = last_busy + max(scenario.rules.launch, scenario.rules.headway)
  expect_none_left(scenario, predicted_water(scenario), replay.passages, free_at)
}

// If it looked ahead to the next event, empty bulletins would change its decisions.
test "a replay is the same when it's run minute by minute" (seed: u64) {
  scenario = random_port(seed, has_closures: each(false, true), has_priority: seed % 2 == 1)
  var ticking = copy scenario
  (first, last) = (scenario.tides[0].at, scenario.tides[scenario.tides.size - 1].at)
  ticking.log.bulletins =
    List.filled_by(last - first + 1, i => Bulletin { at: first + i, news: [] })
  for bulletin in scenario.log.bulletins { ticking.log.bulletins[bulletin.at - first] = bulletin }
  (ticked, whole) = (replayed(ticking), replayed(scenario))
  expect ticked.passages == whole.passages and ticked.waiting == whole.waiting
  expect ticked.pilots == whole.pilots and ticked.lost_turns == whole.lost_turns
}

test "priority changes nothing if it's given again, or after the ship has entered" (seed: u64) {
  scenario = random_port(seed, has_closures: each(false, true), has_priority: true)
  whole = replayed(scenario)
  var repeated = copy scenario
  for edit bulletin in repeated.log.bulletins {
    bulletin.news += heard_by(scenario, bulletin.at).filter(news => news is :priority(_))
    for made in whole.passages {
      if made.enters < bulletin.at { bulletin.news.push(:priority(made.ship.id)) }
    }
  }

  again = replayed(repeated)
  expect again.passages == whole.passages and again.lost_turns == whole.lost_turns
}
