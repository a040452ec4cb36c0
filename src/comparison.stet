// Replays a scenario through both schedulers, and works out how each ship fared.
import ./channel { Withdrawal }
import ./dispatch
import ./logbook { Call, Logbook, Stoppage }
import ./old_harbor
import ./pilots { Position, Trip }
import ./scenario { Scenario }
import ./traffic { Closure, Passage, Ship, ShipId }
import ./units { Height, Meters, Minute }
import ./water { Water }

// The first and last minutes at which a ship could have entered on one tide.
pub data Window { first_chance: Minute, last_chance: Minute }

// From the first to the last of these minutes that no closure bars, or none if all are barred.
fn Window.unbarred(self, ship: Ship, closures: [Closure]) -> Window? {
  var first_chance: Int = @first_chance, last_chance: Int = @last_chance
  while closures.first_where(closure => closure.bars(ship, first_chance)) is some(closure) {
    first_chance = try closure.reopens
    if first_chance > last_chance { return none }
  }

  while closures.first_where(closure => closure.bars(ship, last_chance)) is some(closure) {
    last_chance = closure.closes - ship.minutes
  }

  Window { first_chance, last_chance }
}

pub table Hazard    | text: Str {
  pilot_elsewhere   | "Pilot at the wrong end"
  caught_by_surge   | "Caught by a surge"
  caught_by_closure | "Caught by a closure"
}

pub data Outcome {
  passage: Passage?,  // This is none if the ship was still waiting when the tide table ended.
  wait: Int,          // Minutes since it was first due to be ready.
  missed: List<Window>,
  hazards: List<Hazard>,
}

pub table Scheduler | label: Str {
  legacy            | "Old"
  replacement       | "New"
}

pub data Voyage { call: Call, legacy: Outcome, replacement: Outcome }

pub fn Voyage.under(self, scheduler: Scheduler) -> read Outcome {
  match scheduler {
    :legacy => @legacy
    :replacement => @replacement
  }
}

pub fn Voyage.differs(self) -> Bool { @legacy.passage?.enters != @replacement.passage?.enters }

pub data Comparison {
  water: Water,           // As it turned out, with each surge.
  voyages: List<Voyage>,  // By ShipId.
  pilot_names: List<Text>,
  stoppages: List<Stoppage>,
  launches: List<Trip>,  // Only the replacement has these, and lost turns.
  lost_turns: List<Withdrawal>,
}

pub fn compare(scenario: Scenario) -> Comparison {
  proved require scenario.log.is_consistent()

  predicted = Water.from_table(scenario.tides, scenario.charted)
  water = with_surges(predicted, scenario.log)
  old_passages = old_harbor.replay(scenario)
  replay = dispatch.replay(scenario, predicted)

  var legacy = outcomes(scenario, water, old_passages)
  for ship in unstaffed(scenario, old_passages) { legacy[ship].hazards.push(:pilot_elsewhere) }
  replacement = outcomes(scenario, water, replay.passages)
  Comparison {
    water,
    voyages: scenario.log.calls.map(call => Voyage {
      call,
      legacy: legacy[call.ship.id],
      replacement: replacement[call.ship.id],
    }),
    pilot_names: scenario.log.pilots.map(pilot => pilot.name),
    stoppages: scenario.log.stoppages,
    launches: replay.pilots.flat_map(pilot => pilot.trips.filter(trip => trip.ship is none)),
    lost_turns: replay.lost_turns,
  }
}

fn with_surges(take water: Water, log: Logbook) -> Water {
  var changes = Map<Int, Height>()
  for bulletin in log.bulletins {
    for news in bulletin.news {
      if news is :surge(height) { changes[bulletin.at] = height }
    }
  }

  var surge: Height = 0
  for offset in 0..water.depths.size {
    surge = changes.get(water.start + offset) else surge
    water.depths[offset] += surge
  }

  water
}

fn outcomes(scenario: Scenario, water: Water, passages: [Passage]) -> List<Outcome> {
  by_ship = Map.of(passages, passage => (passage.ship.id, passage))
  if by_ship.size != passages.size { panic("a scheduler sent a ship twice") }
  closures = scenario.log.stoppages.filter_map(stoppage => stoppage.closure)
  scenario.log.calls.map(
    call => outcome(
      call,
      by_ship.get(call.ship.id),
      water,
      call.ship.draft + scenario.rules.under_keel,
      closures,
    )
  )
}

fn outcome(
  call: Call,
  passage: Passage?,
  water: Water,
  needed: Meters,
  closures: [Closure],
) -> Outcome {
  waited_until = passage?.enters else (water.end() - 1)
  var hazards = List<Hazard>()
  if passage is some(made) {
    if not water.is_deep(needed, made.enters, made.leaves()) { hazards.push(:caught_by_surge) }
    if closures.any(closure => closure.bars(made.ship, made.enters)) {
      hazards.push(:caught_by_closure)
    }
  }

  Outcome {
    passage,
    wait: max(waited_until - call.ready, 0),  // It may not be due until after the table ends.
    missed: missed_tides(call, water, needed, waited_until)
      .filter_map(window => window.unbarred(call.ship, closures)),
    hazards,
  }
}

// The spells of deep water that were long enough for the passage, and ended while the ship waited.
fn missed_tides(call: Call, water: Water, needed: Meters, waited_until: Int) -> List<Window> {
  var missed = List<Window>(), first_chance: Int = call.ready
  for minute in call.ready..=waited_until {
    if water.is_deep(needed, minute, minute) { continue }
    last_chance = minute - 1 - call.ship.minutes
    if first_chance <= last_chance { missed.push(Window { first_chance, last_chance }) }
    first_chance = minute + 1
  }

  missed
}

// The old module's ships whose pilots couldn't have reached them, even by a launch that left as
// soon as the ship was announced and the pilot was on duty.
fn unstaffed(scenario: Scenario, passages: [Passage]) -> List<ShipId> {
  var positions =
    scenario.log.pilots.map(pilot => Position { end: pilot.end, free_at: pilot.since })
  shifts = duty_changes(scenario.log)
  var ships = List<ShipId>()
  for passage in passages {
    edit position = positions[passage.pilot]
    sent_for = max(position.free_at, scenario.log.calls[passage.ship.id].announced)
    position.free_at = next_on_duty(shifts[passage.pilot], sent_for)
      else panic("the old queue only uses pilots who are on duty")
    if not position.can_meet(passage, scenario.rules.launch) { ships.push(passage.ship.id) }
    position = Position.after(passage)
  }

  ships
}

// For each pilot, whether they were on duty after each minute's news of them, in order of time.
fn duty_changes(log: Logbook) -> List<Map<Minute, Bool>> {
  var changes = List.filled(log.pilots.size, Map<Minute, Bool>())
  for bulletin in log.bulletins {
    for news in bulletin.news {
      if news is :duty(pilot, is_on) { changes[pilot][bulletin.at] = is_on }
    }
  }

  changes
}

// The first minute, from this one on, at which a pilot is on duty.
fn next_on_duty(changes: Map<Minute, Bool>, minute: Int) -> Int? {
  var first: Int? = none
  for at, is_on in changes {
    if at > minute and first is not none { break }
    first = if is_on { max(at, minute) } else { none }
  }

  first
}
