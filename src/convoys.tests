// Checks the choice of convoys against README.md and NOTES.md, in ports where no ship has to wait
// for a pilot.
import ./logbook { Posting }
import ./replays { predicted_water, replayed, turns }
import ./samples {
  arrive, close, delay, open, pilot, port_with, priority, random_port, usual_rules,
}
import ./scenario { Scenario }
import ./traffic { Bulletin, Closure, News, Rules }
import ./units { Meters }
import ./water { Water }

// Deep's last chance is 450. X takes 30 minutes, and traffic can turn around 10 minutes later.
test "a closing tide goes first within two hours, or within the launch's time if that's longer" {
  (launch, at, expected) = each(
    (50, 291, "X 291 Eve, Deep 331 Ada"),
    (50, 292, "Deep 292 Ada, X 332 Eve"),
    (150, 261, "X 261 Eve, Deep 301 Ada"),
    (150, 262, "Deep 262 Ada, X 302 Eve"),
  )
  lines = [
    pilot(0, "Ada", "sea"),
    pilot(0, "Eve", "harbor"),
    arrive(at, "X", "harbor"),
    arrive(at, "Deep", "sea", draft: 11.7),
  ]
  scenario = port_with(lines, Rules { ..usual_rules, launch })
  expect turns(scenario, replayed(scenario).passages) == expected
}

// Deep can only enter from 340 to 350. A is out of its way by then, but X wouldn't be.
test "a ship that's moved up gives way to a closing tide too" {
  (convoy, draft): (Int, Meters) = each(
    (1, 5),     // X is moved up because the convoy is full.
    (3, 11.7),  // X is moved up for its own tide, which closes later than Deep's.
  )
  lines = [
    arrive(0, "Deep", "sea", draft: 12.5),
    arrive(0, "First", "sea", 200),
    arrive(0, "A", "sea", 300),
    arrive(0, "X", "harbor", 310, draft, minutes: 60),
  ]
  pilots = ["Ada", "Ben", "Cy"].map(name => pilot(0, name, "sea"))
  scenario = port_with(pilots + lines, Rules { ..usual_rules, convoy })
  expect turns(scenario, replayed(scenario).passages)
    == "First 200 Ada, A 300 Cy, Deep 340 Ben, X 380 Ada"
}

// Deep has water to enter until 450, so only a closure can make it urgent at 240.
test "a tide closes at its last chance that no closure with a set end bars" {
  (closures, expected): (List<Text>, Str) = each(
    ([close(0, "Dredging", 300, 451)], "Deep 240 Ada, X 451 Ada"),
    ([close(0, "Dredging", 300, 450)], "X 240 Eve, Deep 450 Ada"),
    ([close(0, "Dredging", 300, 400), close(0, "Divers", 429, 451)], "Deep 240 Ada, X 451 Ada"),
    ([close(0, "Dredging", 300, 400), close(0, "Divers", 430, 451)], "X 240 Eve, Deep 400 Ada"),
    ([close(0, "Dredging", 300, 451, "sea")], "Deep 240 Ada, X 280 Eve"),
    ([close(0, "Dredging", 300, 451, "harbor")], "X 240 Eve, Deep 280 Ada"),
    ([close(0, "Dredging", 300, 451), open(1, "Dredging")], "X 240 Eve, Deep 280 Ada"),
    ([close(0, "Swell", 300, end: "sea")], "X 240 Eve"),
  )
  pilots = [pilot(0, "Ada", "sea"), pilot(0, "Eve", "harbor")]
  ships = [arrive(240, "X", "harbor"), arrive(240, "Deep", "sea", draft: 11.7)]
  scenario = port_with(pilots + closures + ships)
  expect turns(scenario, replayed(scenario).passages) == expected
}

test "a shallow ship's tide only closes if a closure leaves it no chance before the table ends" {
  (reopens, expected) = each((2850, "X 0 Eve, A 2850 Ada"), (5000, "A 0 Ada, X 40 Eve"))
  scenario = port_with([
    pilot(0, "Ada", "sea"),
    pilot(0, "Eve", "harbor"),
    close(0, "Dredging", 60, reopens, "sea"),
    arrive(0, "X", "harbor"),
    arrive(0, "A", "sea"),
  ])
  expect turns(scenario, replayed(scenario).passages) == expected
}

// Lists the entries as in "Tern 40, Gull 50".
fn entries(lines: [Text], rules: Rules = usual_rules) -> Text {
  scenario = with_ample_pilots(port_with(lines, rules))
  replayed(scenario).passages
    .map(made => "{scenario.log.calls[made.ship.id].name} {made.enters}")
    .join(", ")
}

test "a ship gives way to a priority ship that could enter before it's through, unless it fits in" {
  (end, ready, minutes, expected) = each(
    ("harbor", 39, 30, "Ferry 39, A 79"),
    ("harbor", 40, 30, "A 0, Ferry 40"),
    ("sea", 9, 30, "Ferry 9, A 19"),
    ("sea", 10, 30, "A 0, Ferry 10"),
    ("sea", 10, 29, "Ferry 10, A 20"),  // The ferry would catch A up.
  )
  expect entries([
    arrive(0, "A", "sea"),
    arrive(0, "Ferry", end, ready, minutes: minutes),
    priority(0, "Ferry"),
  ]) == expected
}

test "the priority ship that can enter soonest goes first, or in a tie, the first to be ready" {
  (end, expected) = each(("", "Early 100, Late 140"), ("sea", "Late 20, Early 100"))
  expect entries([
    close(0, "Fog", reopens: 100, end: end),
    arrive(0, "Late", "harbor", 20),
    arrive(0, "Early", "sea", 10),
    priority(0, "Late"),
    priority(0, "Early"),
  ]) == expected
}

test "a priority ship counts toward a convoy, but doesn't give way when one is full" {
  lines = ["A", "B", "C"].map(name => arrive(0, name, "sea"))
    + [arrive(0, "X", "harbor"), priority(0, "A"), priority(0, "B")]
  expect entries(lines, Rules { ..usual_rules, convoy: each(1, 2) }) == "A 0, B 10, X 50, C 90"
}

// B would be through at 50, and X at 80.
test "a ship that's moved up after a full convoy gives way to priority too" {
  (ready, expected) = each((79, "A 0, B 10, Ferry 79, X 119"), (80, "A 0, X 40, Ferry 80, B 90"))
  lines = [
    arrive(0, "A", "sea"),
    arrive(0, "B", "sea"),
    arrive(0, "X", "harbor"),
    arrive(0, "Ferry", "sea", ready),
    priority(0, "Ferry"),
  ]
  expect entries(lines, Rules { ..usual_rules, convoy: 1 }) == expected
}

// Deep's last chance is 450.
test "a closing tide goes before priority, whichever ship could enter first" {
  (ferry, deep, expected) = each(
    (291, 300, "Ferry 291, Deep 331"),
    (292, 300, "Deep 300, Ferry 340"),
    (291, 290, "Ferry 291, Deep 331"),
    (292, 290, "Deep 290, Ferry 330"),
    (430, 420, "Deep 420, Ferry 460"),
  )
  expect entries([
    arrive(0, "Ferry", "harbor", ferry),
    arrive(0, "Deep", "sea", deep, draft: 11.7),
    priority(0, "Ferry"),
  ]) == expected
}

// The ferry is short enough to put no tide at risk, but Deep's own passage, or Slow's, would.
test "a ship that goes first for its tide doesn't give way to priority" {
  ferry = [arrive(0, "Ferry", "harbor", 300, minutes: 10), priority(0, "Ferry")]
  expect entries(ferry + [arrive(0, "Deep", "sea", 292, draft: 11.7)]) == "Deep 292, Ferry 332"

  slow = arrive(0, "Slow", "harbor", 280, minutes: 60)
  expect entries(ferry + [slow, arrive(0, "Deep", "sea", 290, draft: 11.7)])
    == "Deep 290, Ferry 330, Slow 340"
}

// Deep's last chance is 420, and it would be through at 460. The last chance is 450 for a draft of
// 11.7 m, 440 for 11.85 m, 459 for 11.56 m and 460 for 11.55 m.
test "a ship only goes ahead of a more urgent one if it would otherwise lose its tide" {
  (ready, draft, expected): (Int, Meters, Str) = each(
    (380, 11.56, "X 380, Deep 420"),
    (380, 11.55, "Deep 390, X 460"),
    (381, 11.7, "Deep 390, X 960"),
  )
  expect entries([
    arrive(0, "Deep", "sea", 390, draft: 11.7, minutes: 60),
    arrive(0, "X", "harbor", ready, draft),
  ]) == expected
}

test "of ships that could save their tides, the most urgent goes, then the first to be ready" {
  (draft, expected): (Meters, Str) =
    each((11.85, "X 380, Deep 420, Y 960"), (11.7, "Y 379, Deep 419, X 960"))
  expect entries([
    arrive(0, "Deep", "sea", 390, draft: 11.7, minutes: 60),
    arrive(0, "X", "harbor", 380, draft),
    arrive(0, "Y", "harbor", 379, draft: 11.7),
  ]) == expected
}

test "priority lasts through a delay, even one that costs the ship its turn" {
  lines = [arrive(0, "Ferry", "harbor", 50), arrive(0, "A", "sea", 200), priority(10, "Ferry")]
  expect entries(lines + [delay(20, "Ferry", 210)]) == "Ferry 210, A 250"
}

test "priority takes no cleared ship's turn, and moves no cleared ship up" {
  ships = [arrive(0, "A", "sea", 100), arrive(0, "Ferry", "harbor", 110)]
  expect entries(ships + [priority(40, "Ferry")]) == "Ferry 110, A 150"
  expect entries(ships + [priority(41, "Ferry")]) == "A 100, Ferry 140"
  expect entries(ships + [delay(90, "A", 300), priority(90, "Ferry")]) == "Ferry 140, A 300"
}

data Turn { ship: Ship, enters: Int }

fn Turn.leaves(self) -> Int { @enters + @ship.minutes }

// The new scheduler without its pilots, which decides afresh in every minute.
type Model {
  rules: Rules,
  water: Water,
  surge: Meters = 0,
  closures: List<Closure> = [],
  priority: List<Int> = [],
  waiting: List<Ship> = [],
  ready: List<Int> = [],
  turns: List<Turn> = [],
}

fn Model.floats(self, ship: Ship, enters: Int) -> Bool {
  every minute in enters..=enters + ship.minutes {
    @water.depths.get(minute - @water.start) is some(depth)
      and depth + @surge >= ship.draft + @rules.under_keel
  }
}

// Whether the passage would share any time with the closure.
fn Turn.runs_into(self, closure: Closure) -> Bool {
  closure.end != @ship.from.other()
    and max(@enters, closure.closes) < min(@leaves(), closure.reopens else @leaves())
}

fn Model.is_barred(self, turn: Turn) -> Bool { @closures.any(closure => turn.runs_into(closure)) }

fn Model.can_follow(self, ahead: Turn, behind: Turn) -> Bool {
  gaps = [behind.enters - ahead.enters, behind.leaves() - ahead.leaves()]
  if ahead.ship.from == behind.ship.from { return gaps.all(gap => gap >= @rules.headway) }
  behind.enters - ahead.leaves() >= @rules.headway
}

// Each waiting ship's first chance from `now` until `limit`, in the order that they were ready.
fn Model.chances(self, now: Int, limit: Int) -> List<Turn> {
  var found = List<Turn>()
  for ship in @waiting {
    for enters in max(now, @ready[ship.id])..limit {
      turn = Turn { ship, enters }
      if @is_barred(turn) or not @floats(ship, enters) { continue }
      if @turns.all(other => @can_follow(other, turn) or @can_follow(turn, other)) {
        found.push(turn)
        break
      }
    }
  }

  found.sorted_by(turn => (@ready[turn.ship.id], turn.ship.id))
}

fn Model.closes(self, turn: Turn) -> Int {
  var minute = turn.enters
  while @floats(turn.ship, minute) { minute += 1 }

  planned = @closures.filter(closure => closure.reopens is not none)
  while planned.any(closure => Turn { ..turn, enters: minute - 1 }.runs_into(closure)) {
    minute -= 1
  }

  minute
}

fn Model.urgent(self, now: Int, instead_of: Turn) -> Turn? {
  through = instead_of.leaves() + @rules.headway
  at_risk = @chances(now, through).filter(turn => @closes(turn) - through < max(120, @rules.launch))
  at_risk.min_by(turn => @closes(turn))
}

fn Model.privileged(self, now: Int, instead_of: Turn) -> Turn? {
  @chances(now, instead_of.leaves() + @rules.headway)
    .filter(turn => @priority.has(turn.ship.id))
    .min_by(turn => (turn.enters, @ready[turn.ship.id]))
}

fn Model.next_turn(self, now: Int) -> Turn? {
  var turn = try @first_choice(now)
  for _ in @waiting { turn = @urgent(now, turn) else break }

  through = turn.leaves() + @rules.headway
  @chances(now, through)
      .filter(other => other.ship != turn.ship and @last_chance(other) < through)
      .filter(other => @is_through_in_time(now, other))
      .min_by(other => (@closes(other), @ready[other.ship.id]))
    else turn
}

fn Model.last_chance(self, turn: Turn) -> Int { @closes(turn) - 1 }

fn Model.is_through_in_time(self, now: Int, turn: Turn) -> Bool {
  through = turn.leaves() + @rules.headway
  @chances(now, through).all(other => other.ship == turn.ship or through <= @last_chance(other))
}

fn Model.first_choice(self, now: Int) -> Turn? {
  soonest =
    try @chances(now, now + max(@rules.notice, @rules.launch) + 1).min_by(turn => turn.enters)
  if @urgent(now, soonest) is some(urgent) { return urgent }
  if @priority.has(soonest.ship.id) { return soonest }
  if @privileged(now, soonest) is some(privileged) { return privileged }

  var convoy = 0
  for turn in @turns.filter(turn => turn.enters < soonest.enters).sorted_by(turn => turn.enters) {
    convoy = if turn.ship.from == soonest.ship.from { convoy + 1 } else { 0 }
  }

  rivals = @chances(now, soonest.leaves() + @rules.headway)
  opposing = rivals.filter(turn => turn.ship.from != soonest.ship.from).min_by(turn => turn.enters)
  if convoy < @rules.convoy { return soonest }
  turn = opposing else return soonest
  @urgent(now, turn) else @privileged(now, turn) else turn
}

fn Model.hear(edit self, bulletin: Bulletin) {
  for news in bulletin.news {
    match news {
      :arrival(ship, ready) => {
        @waiting.push(ship)
        @ready.push(ready)
      }
      :delay(id, ready) => @ready[id] = ready
      :surge(height) => @surge = height
      :close(closure) => @closures.push(closure)
      :open(id) => @closures.retain(closure => closure.id != id)
      :priority(id) => @priority.push(id)
      :duty(_, _) => {}
    }
  }

  unsafe = @turns.filter(
    turn => turn.enters >= bulletin.at
      and (turn.enters < @ready[turn.ship.id]
        or not @floats(turn.ship, turn.enters)
        or @is_barred(turn))
  )
  @turns.retain(turn => not unsafe.has(turn))
  @waiting.extend(unsafe.map(turn => turn.ship))
}

fn modeled_turns(scenario: Scenario) -> List<Turn> {
  var model = Model { rules: scenario.rules, water: predicted_water(scenario) }

  for now in model.water.start..model.water.end() {
    if scenario.log.bulletins.first_where(each => each.at == now) is some(bulletin) {
      model.hear(bulletin)
    }

    while model.next_turn(now) is some(turn) {
      model.turns.push(turn)
      model.waiting.retain(ship => ship != turn.ship)
    }
  }

  model.turns.sorted_by(turn => turn.enters)
}

// Replaces the port's pilots with one for each ship, who comes on duty at its end as it's
// announced.
fn with_ample_pilots(take scenario: Scenario) -> Scenario {
  edit log = scenario.log
  log.pilots =
    log.calls.map(call => Posting { name: call.name, since: call.announced, end: call.ship.from })
  for edit bulletin in log.bulletins {
    bulletin.news.retain(news => news is not :duty(_, _))
    bulletin.news += bulletin.news.filter_map(news => if news is :arrival(ship, _) {
      News.duty(ship.id, true)
    } else {
      none
    })
  }

  scenario
}

test "with pilots to spare, every ship enters when a plain model says" (seed: u64) {
  scenario = with_ample_pilots(
    random_port(seed, has_closures: each(false, true), has_priority: each(false, true))
  )
  expect replayed(scenario).passages.map(made => Turn { ship: made.ship, enters: made.enters })
    == modeled_turns(scenario)
}
