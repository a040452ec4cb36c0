import ./models { meets_closure }
import ./replays { predicted_water, replayed }
import ./samples { arrive, close, delay, off, on, open, pilot, port_with, random_port, surge }

fn last_voyage(lines: [Text]) -> Voyage {
  voyages = compare(port_with([pilot(0, "Eve", "harbor"), pilot(0, "Ada", "sea")] + lines)).voyages
  voyages[voyages.size - 1]
}

test "the old queue misses a tide that the new one catches" {
  deep = last_voyage([arrive(430, "X", "harbor"), arrive(430, "Deep", "sea", draft: 11.7)])
  expect deep.differs()
  expect deep.legacy.missed == [Window { first_chance: 430, last_chance: 450 }]
    and deep.legacy.wait == 530
  expect deep.replacement.missed == [] and deep.replacement.wait == 0
}

test "a tide is only missed if the ship was due in time for it" {
  (due, missed) = each((450, 1), (451, 0))
  deep = last_voyage([arrive(0, "Deep", "sea", due, draft: 11.7), delay(1, "Deep", 500)])
  expect not deep.differs() and deep.under(each(Scheduler.all)).missed.size == missed
}

test "a ship that never sails misses each tide that was deep enough, as the water turned out" {
  lines = [arrive(0, "Deep", "sea", draft: 11.7), surge(700, -1), surge(2000, -0.3)]
  fared = compare(port_with(lines)).voyages[0].under(each(Scheduler.all))
  expect fared.passage is none and fared.wait == 2880
  expect fared.missed == [
    Window { first_chance: 240, last_chance: 450 },
    Window { first_chance: 2430, last_chance: 2580 },
  ]
}

expect last_voyage([arrive(0, "Late", "sea", 5000)]).replacement
  == Outcome { passage: none, wait: 0, missed: [], hazards: [] }

test "a surge that catches a ship under way is reported, and isn't a missed tide" {
  deep = last_voyage([arrive(0, "Deep", "harbor", draft: 11.7), surge(250, -0.5)])
  fared = deep.under(each(Scheduler.all))
  expect fared.hazards == [:caught_by_surge] and fared.missed == []
}

test "a closure only catches a ship that was under way at its end, as it turned out" {
  (news, is_caught): (List<Text>, Bool) = each(
    ([close(29, "Fog")], true),
    ([close(30, "Fog")], false),
    ([close(5, "Swell", end: "harbor")], true),
    ([close(5, "Swell", end: "sea")], false),
    ([close(5, "Divers", 20), open(20, "Divers")], false),
    ([close(5, "Divers", 20), open(21, "Divers")], true),
    ([close(5, "Fog"), close(6, "Swell")], true),
  )
  fared = last_voyage([arrive(0, "X", "harbor")] + news).under(each(Scheduler.all))
  expect fared.passage?.enters == 0
  expect fared.hazards.count(hazard => hazard is :caught_by_closure) == Int(is_caught)
}

// Deep has water to enter from 240 to 450.
test "a missed tide runs from its first chance that wasn't barred to its last" {
  (news, missed): (List<Text>, List<(Minute, Minute)>) = each(
    ([close(2, "Fog", 269, 451)], []),
    ([close(2, "Fog", 269, 400), close(2, "Divers", 429, 451)], []),
    ([close(2, "Fog", 270, 451)], [(240, 240)]),
    ([close(2, "Fog", 269, 450)], [(450, 450)]),
    ([close(2, "Fog", 300, 400)], [(240, 450)]),
    ([close(2, "Fog", 200, 500), open(300, "Fog")], [(300, 450)]),
    ([close(2, "Fog", 260, 500), open(250, "Fog")], [(240, 450)]),
    ([close(470, "Fog", reopens: 500)], [(240, 440)]),
  )
  deep = last_voyage([arrive(0, "Deep", "sea", draft: 11.7), delay(1, "Deep", 500)] + news)
  fared = deep.under(each(Scheduler.all))
  expect fared.missed.map(window => (window.first_chance, window.last_chance)) == missed
    and fared.wait == 960
}

test "the old rota's pilot is reported if the launch couldn't have brought them" {
  expect last_voyage([arrive(100, "A", "sea", 149)]).legacy.hazards == [:pilot_elsewhere]
  expect last_voyage([arrive(100, "A", "sea", 150)]).legacy.hazards == []
}

test "a launch for the old rota's pilot can't leave before they come on duty, or have landed" {
  (ready, hazards) = each((149, 1), (150, 0))
  late_pilot = port_with([arrive(0, "A", "sea", ready), pilot(100, "Eve", "harbor")])
  expect compare(late_pilot).voyages[0].legacy.hazards.size == hazards

  second_ship =
    port_with([pilot(0, "Ada", "sea"), arrive(0, "A", "sea", 70), arrive(0, "B", "sea", ready)])
  expect compare(second_ship).voyages[1].legacy.hazards.size == hazards
}

test "a launch for the old rota's pilot can't leave while they're off duty" {
  (goes_off, ready, hazards) = each((10, 100, 1), (10, 149, 1), (10, 150, 0), (11, 100, 0))
  scenario = port_with([
    pilot(0, "Eve", "harbor"),
    arrive(10, "A", "sea", ready),
    off(goes_off, "Eve"),
    on(100, "Eve"),
  ])
  expect compare(scenario).voyages[0].legacy.hazards.size == hazards
}

test "the old queue keeps opposing ships apart, and only a surge leaves one short" (seed: u64) {
  scenario = random_port(seed)
  voyages = compare(scenario).voyages
  passages = voyages.filter_map(voyage => voyage.legacy.passage)
  for made in passages {
    expect passages.all(
      other => other.ship.from == made.ship.from
        or other.leaves() < made.enters
        or made.leaves() < other.enters
    )
    if voyages[made.ship.id].legacy.hazards.has(:caught_by_surge) {
      expect scenario.log.bulletins.any(
        heard => made.enters < heard.at <= made.leaves()
          and heard.news.any(news => news is :surge(_))
      )
    }
  }
}

// The depth at each minute of the table, with the latest surge by then.
fn actual_depths(scenario: Scenario) -> List<Meters> {
  predicted = predicted_water(scenario)
  var depths = predicted.depths.map(depth => Meters.units(depth.units))
  for bulletin in scenario.log.bulletins {
    for news in bulletin.news {
      :surge(height) = news else continue
      for offset in bulletin.at - predicted.start..depths.size {
        depths[offset] = predicted.depths[offset] + height
      }
    }
  }

  depths
}

// Each run of minutes, once the ship was due, at which it could have entered and stayed afloat.
fn chances(scenario: Scenario, depths: [Meters], call: Call) -> List<Window> {
  var windows = List<Window>(), deep_minutes = 0
  for offset, depth in depths {
    is_deep = depth - call.ship.draft >= scenario.rules.under_keel
    deep_minutes = if is_deep { deep_minutes + 1 } else { 0 }
    enters = scenario.tides[0].at + offset - call.ship.minutes
    if deep_minutes <= call.ship.minutes or enters < call.ready { continue }
    first_chance = if windows.last()?.last_chance == enters - 1 {
      windows.pop()?.first_chance else enters
    } else {
      enters
    }

    windows.push(Window { first_chance, last_chance: enters })
  }

  windows
}

// Tries every minute of the window against the whole log.
fn open_part(scenario: Scenario, ship: Ship, window: Window) -> Window? {
  minutes = List
    .filled_by(window.last_chance + 1 - window.first_chance, i => window.first_chance + i)
    .filter(enters => not meets_closure(scenario, Int.max_value(), ship, enters))
  Window { first_chance: try minutes.first(), last_chance: try minutes.last() }
}

test "each ship's passage, wait, missed tides and hazards agree with a plain count" (seed: u64) {
  scenario = random_port(seed, has_closures: each(false, true), has_priority: each(false, true))
  compared = compare(scenario)
  depths = actual_depths(scenario)
  expect compared.voyages.map(voyage => voyage.call) == scenario.log.calls

  new_passages = replayed(scenario).passages
  old_passages = old_harbor.replay(scenario)
  for voyage in compared.voyages {
    ship = voyage.call.ship
    windows = chances(scenario, depths, voyage.call)
    for (fared, passages) in [(voyage.legacy, old_passages), (voyage.replacement, new_passages)] {
      expect fared.passage == passages.first_where(passage => passage.ship == ship)

      until = fared.passage?.enters else scenario.tides[scenario.tides.size - 1].at
      expect fared.wait == max(until - voyage.call.ready, 0)
      expect fared.missed
        == windows
          .filter(window => window.last_chance + ship.minutes < until)
          .filter_map(window => open_part(scenario, ship, window))
      expect fared.hazards.has(:caught_by_closure)
        == (fared.passage is not none and meets_closure(scenario, Int.max_value(), ship, until))
      expect fared.hazards.has(:caught_by_surge)
        == (fared.passage is not none
          and not windows.any(window => window.first_chance <= until <= window.last_chance))
    }
  }
}

fn is_on_duty(log: Logbook, id: Int, minute: Int) -> Bool {
  var is_on = false
  for bulletin in log.bulletins {
    for news in bulletin.news {
      if bulletin.at <= minute and news is :duty(which, state) and which == id { is_on = state }
    }
  }

  is_on
}

test "an old passage is reported just if its pilot had no way to be there" (seed: u64) {
  scenario = random_port(seed, has_closures: each(false, true), has_priority: each(false, true))
  voyages = compare(scenario).voyages
  passages = old_harbor.replay(scenario)
  for i, made in passages {
    voyage = voyages[made.ship.id]
    previous = passages[..i].last_where(job => job.pilot == made.pilot)
    end = previous?.ship.from.other() else scenario.log.pilots[made.pilot].end
    sent_for = max(previous?.leaves() else 0, voyage.call.announced)
    could_cross = any minute in sent_for..=made.enters - scenario.rules.launch {
      is_on_duty(scenario.log, made.pilot, minute)
    }

    expect voyage.legacy.hazards.has(:pilot_elsewhere)
      == (end != made.ship.from and not could_cross)
  }
}
