import random
import ./models { can_be_staffed, first_rescue, groups_of, is_possible, meets_closure }
import ./replays { predicted_water, replayed, turns }
import ./samples {
  arrive, close, delay, off, on, open, pilot, port_with, priority, random_port, surge, usual_rules,
}
import ./traffic { Rules }
import ./units { Meters }

fn run(lines: [Text], rules: Rules = usual_rules) -> Text {
  scenario = port_with(lines, rules)
  turns(scenario, replayed(scenario).passages)
}

fn staffed(lines: [Text]) -> Text {
  run(
    ["Ada", "Ben", "Cy", "Di"].map(name => pilot(0, name, "sea"))
      + [pilot(0, "Eve", "harbor")]
      + lines
  )
}

expect run([]) == ""

test "a full convoy gives way, but only if a ship is waiting at the other end" {
  inbound = ["A", "B", "C", "D"].map(name => arrive(0, name, "sea"))
  expect staffed(inbound) == "A 0 Ada, B 10 Ben, C 20 Cy, D 30 Di"
  expect staffed(inbound + [arrive(0, "X", "harbor")])
    == "A 0 Ada, B 10 Ben, C 20 Cy, X 60 Eve, D 100 Di"
}

test "ships that have already entered count toward a full convoy" {
  pilots = ["Ada", "Ben", "Cy", "Di"].map(name => pilot(0, name, "sea"))
  inbound = ["A", "B", "C", "D"].map(name => arrive(0, name, "sea"))
  rules = Rules { ..usual_rules, launch: 1, notice: 1 }
  expect run(pilots + inbound + [arrive(0, "X", "harbor")], rules)
    == "A 0 Ada, B 10 Ben, C 20 Cy, X 60 Ada, D 100 Ada"
}

test "a ship whose tide is closing goes first, and one with time to spare doesn't" {
  expect staffed([arrive(430, "X", "harbor"), arrive(430, "Deep", "sea", draft: 11.7)])
    == "Deep 430 Ada, X 470 Eve"
  expect staffed([arrive(240, "X", "harbor"), arrive(240, "Deep", "sea", draft: 11.7)])
    == "X 240 Eve, Deep 280 Ada"
}

test "a closing tide doesn't take a cleared ship's turn" {
  expect staffed([arrive(400, "X", "harbor", 430), arrive(410, "Deep", "sea", draft: 11.7)])
    == "X 430 Eve, Deep 960 Ada"
}

test "a pilot isn't kept or swapped for a closing tide" {
  ada = pilot(0, "Ada", "sea")
  expect run([ada, arrive(380, "A", "sea"), arrive(380, "Deep", "sea", 440, draft: 11.7)])
    == "A 380 Ada, Deep 960 Ada"

  // Eve could cross in time for A, and leave Ada free.
  expect run([
    ada,
    pilot(0, "Eve", "harbor"),
    arrive(430, "A", "sea", 490),
    arrive(440, "Deep", "sea", draft: 11.7),
  ]) == "A 490 Ada, Deep 960 Ada"
}

test "a pilot isn't kept or swapped for a priority ship" {
  ada = pilot(0, "Ada", "sea")
  expect run([ada, arrive(0, "A", "sea"), arrive(0, "Ferry", "sea", 40), priority(0, "Ferry")])
    == "A 0 Ada, Ferry 80 Ada"

  // Eve could cross in time for A, and leave Ada free.
  expect run([
    ada,
    pilot(0, "Eve", "harbor"),
    arrive(0, "A", "sea", 60),
    arrive(10, "Ferry", "sea"),
    priority(10, "Ferry"),
  ]) == "A 60 Ada, Ferry 70 Eve"
}

test "a ship only fits in ahead of a priority ship if that leaves it a pilot" {
  lines = [
    pilot(0, "Ada", "sea"),
    arrive(0, "A", "sea"),
    arrive(0, "Ferry", "sea", 39),
    priority(0, "Ferry"),
  ]
  expect run(lines) == "Ferry 39 Ada, A 119 Ada"
  expect run(lines + [pilot(0, "Ben", "sea")]) == "A 0 Ben, Ferry 39 Ada"
}

test "a priority ship that has no pilot holds up no other" {
  expect run([
    pilot(0, "Ada", "sea"),
    arrive(0, "Ferry", "harbor"),
    arrive(0, "A", "sea"),
    priority(0, "Ferry"),
  ]) == "A 0 Ada, Ferry 40 Ada"
}

test "a ship waits for its pilot to come back by launch, however short the notice" {
  lines = [pilot(0, "Ada", "sea"), arrive(0, "A", "sea"), arrive(0, "B", "sea")]
  chatter = List.filled_by(100, at => surge(at, 0))
  expect run(lines + chatter, Rules { ..usual_rules, notice: each(1, 60) }) == "A 0 Ada, B 80 Ada"
}

test "a pilot who goes off duty finishes the passage, and comes back at that end" {
  expect run([
    pilot(0, "Ada", "sea"),
    arrive(0, "A", "sea"),
    off(5, "Ada"),
    arrive(10, "B", "sea"),
    on(200, "Ada"),
  ]) == "A 0 Ada, B 250 Ada"
}

test "a delayed ship is rescheduled, and those behind it stay put" {
  expect staffed([arrive(0, "A", "sea", 20), arrive(0, "B", "sea", 20), delay(5, "A", 25)])
    == "B 30 Ben, A 40 Ada"
}

test "a surge moves only the ship that it leaves short of water" {
  expect staffed([
    arrive(200, "Deep", "sea", draft: 11.7),
    arrive(200, "B", "sea", 250),
    surge(210, -0.3),
  ]) == "B 250 Ben, Deep 270 Ada"
}

test "a ship that can never go holds up no other" {
  expect staffed([
    arrive(0, "Deep", "sea", draft: 13),
    arrive(2850, "A", "sea"),
    arrive(2851, "B", "sea"),
  ]) == "A 2850 Ada"
  expect run([arrive(0, "A", "sea")]) == ""
}

test "a ship keeps its turn through a change of shift" {
  scenario = port_with([
    pilot(0, "Ada", "sea"),
    arrive(0, "A", "sea", 40),
    off(10, "Ada"),
    pilot(10, "Ben", "sea"),
    arrive(10, "B", "sea"),
  ])
  result = replayed(scenario)
  expect turns(scenario, result.passages) == "A 40 Ben, B 120 Ben" and result.lost_turns == []
}

test "a turn is withdrawn at once, and stays listed if the ship gets the same minute back" {
  scenario = port_with([
    pilot(0, "Ada", "sea"),
    arrive(0, "A", "sea", 40),
    off(10, "Ada"),
    pilot(11, "Ben", "sea"),
  ])
  result = replayed(scenario)
  expect turns(scenario, result.passages) == "A 40 Ben"
  expect turns(scenario, result.lost_turns.map(lost => lost.turn)) == "A 40 Ada"
}

test "pilots swap jobs to save a turn" {
  lines = [
    pilot(0, "Ada", "sea"),
    pilot(0, "Ben", "sea"),
    pilot(0, "Eve", "harbor"),
    arrive(0, "A", "sea", 20),
    arrive(0, "B", "sea", 60),
  ]
  expect run(lines) == "A 20 Ada, B 60 Ben"
  expect run(lines + [off(10, "Ada")]) == "A 20 Ben, B 60 Eve"
}

test "two turns are saved together when neither could be alone" {
  lines = [
    pilot(0, "Ada", "sea"),
    pilot(0, "Ben", "sea"),
    arrive(0, "A", "sea", 20),
    arrive(0, "X", "harbor", 60),
    arrive(0, "B", "sea", 100),
  ]
  rules = Rules { ..usual_rules, launch: 200 }
  expect run(lines, rules) == "A 20 Ada, X 60 Ada, B 100 Ben"
  expect run(lines + [off(10, "Ada")], rules) == "A 20 Ben, X 60 Ben, B 100 Ben"
}

test "a turn is only lost if the delayed ship can't bring its pilot in time" {
  lines = [pilot(0, "Ada", "sea"), arrive(0, "A", "sea", 20), arrive(0, "X", "harbor", 80)]
  rules = Rules { ..usual_rules, launch: 200 }
  (ready, lost) = each((40, "[not_ready]"), (41, "[not_ready, no_pilot]"))
  result = replayed(port_with(lines + [delay(10, "A", ready)], rules))
  expect "{result.lost_turns.map(withdrawal => withdrawal.reason)}" == lost
}

test "a delayed ship brings a turn's pilot, even if a third ship wants the channel or the pilot" {
  lines = [pilot(0, "Ada", "sea"), arrive(0, "A", "sea", 20), arrive(0, "X", "harbor", 70)]
  third = each(arrive(10, "B", "sea", minutes: 70), arrive(0, "B", "sea", 110))
  expect run(lines + [third, delay(10, "A", 25)], Rules { ..usual_rules, launch: 120 })
    == "A 25 Ada, X 70 Ada, B 110 Ada"
}

test "a delayed ship brings a turn's pilot, even if a priority ship wants that pilot" {
  lines = [
    pilot(0, "Ada", "sea"),
    arrive(0, "A", "sea", 20),
    arrive(0, "X", "harbor", 70),
    arrive(10, "Ferry", "sea", minutes: 70),
    priority(10, "Ferry"),
    delay(10, "A", 25),
  ]
  expect run(lines, Rules { ..usual_rules, launch: 120 }) == "A 25 Ada, X 70 Ada, Ferry 110 Ada"
}

test "a ship that was never cleared isn't moved up to bring a turn's pilot" {
  lines = [
    pilot(0, "Ada", "sea"),
    arrive(0, "A", "sea", 20),
    arrive(0, "X", "harbor", 80),
    delay(10, "A", 600),
    arrive(10, "B", "sea", 15),
  ]
  rules = Rules { ..usual_rules, launch: 200 }
  expect run(lines, rules) == "B 15 Ada, X 80 Ada, A 600 Ada"
  expect run(lines + [arrive(10, "Slow", "sea", minutes: 70)], rules)
    == "Slow 10 Ada, X 90 Ada, B 130 Ada, A 600 Ada"
}

test "the ship that was held back most recently brings the pilot, if it can" {
  (ready, expected) = each(
    (305, "B 305 Ada, X 345 Ada, A 385 Ada, C 900 Ada"),
    (306, "A 301 Ada, X 345 Ada, B 385 Ada, C 900 Ada"),
  )
  expect run([
    pilot(0, "Ada", "sea"),
    arrive(0, "A", "sea", 10),
    delay(1, "A", 301),
    arrive(1, "B", "sea", 10),
    delay(2, "B", ready),
    arrive(2, "C", "sea", 300),
    arrive(2, "X", "harbor", 345),
    delay(299, "C", 900),
  ]) == expected
}

test "a ship that has been cleared again is no longer held back, even if it then loses its pilot" {
  expect run([
    pilot(0, "Ada", "sea"),
    arrive(0, "A", "sea", 10),
    delay(1, "A", 25),
    off(2, "Ada"),
    on(3, "Ada"),
    delay(3, "A", 301),
    arrive(3, "C", "sea", 300),
    arrive(3, "X", "harbor", 345),
    delay(299, "C", 900),
    arrive(299, "Slow", "sea", minutes: 70),
  ]) == "Slow 299 Ada, X 379 Ada, A 419 Ada, C 900 Ada"
}

// Either A or B could bring Ada for X, but B is too slow to take her back for Y.
test "a held-back ship isn't spent on a turn that another could save, if a second turn needs it" {
  lines = [
    pilot(0, "Ada", "sea"),
    arrive(0, "B", "sea", 10, minutes: 35),
    delay(1, "B", 301),
    arrive(1, "A", "sea", 300),
    arrive(1, "X", "harbor", 350),
    arrive(1, "Ferry", "sea", 390),
    priority(1, "Ferry"),
    arrive(1, "Y", "harbor", 430),
    delay(260, "A", 305),
    delay(260, "Ferry", 900),
  ]
  expect run(lines, Rules { ..usual_rules, launch: 200 })
    == "B 301 Ada, X 350 Ada, A 390 Ada, Y 430 Ada, Ferry 900 Ada"
}

fn reasons(lines: [Text]) -> Text {
  "{replayed(port_with(lines)).lost_turns.map(lost => lost.reason)}"
}

test "a closure withdraws only the turns that it bars" {
  ships = ["A", "B"].map(name => arrive(0, name, "sea", 20))
  expect staffed(ships + [close(5, "Divers", 60, 200)]) == "A 20 Ada, B 30 Ben"
  expect staffed(ships + [close(5, "Divers", 59, 200)]) == "A 20 Ada, B 200 Ben"
  expect staffed(ships + [close(5, "Fog", reopens: 20)]) == "A 20 Ada, B 30 Ben"
  expect staffed(ships + [close(20, "Fog", reopens: 21)]) == "B 30 Ben, A 40 Ada"
  expect staffed(ships + [close(5, "Swell", end: "harbor")]) == "A 20 Ada, B 30 Ben"
}

test "a closure that's called off in the same minute costs no turn" {
  lines = [pilot(0, "Ada", "sea"), arrive(0, "A", "sea", 20), close(5, "Fog")]
  expect reasons(lines + [open(5, "Fog")]) == "[]"
  expect reasons(lines + [open(6, "Fog")]) == "[closed]"
}

test "as a reason, a closure ranks after a delay and low water, and before a missing pilot" {
  lines = [pilot(0, "Ada", "sea"), arrive(200, "Deep", "sea", draft: 11.7)]
  news = [off(210, "Ada"), close(210, "Fog"), surge(210, -1), delay(210, "Deep", 300)]
  (count, reason) = each((1, "no_pilot"), (2, "closed"), (3, "too_shallow"), (4, "not_ready"))
  expect reasons(lines + news[..count]) == "[{reason}]"
}

test "an early open lets a waiting ship go, but moves no cleared ship up" {
  lines = [close(0, "Dredging", reopens: 200), arrive(0, "A", "sea")]
  expect staffed(lines + [open(140, "Dredging")]) == "A 140 Ada"
  expect staffed(lines + [open(141, "Dredging")]) == "A 200 Ada"
}

test "the launch runs during a closure" {
  expect run([pilot(0, "Eve", "harbor"), close(0, "Fog", reopens: 100), arrive(0, "A", "sea")])
    == "A 100 Eve"
}

test "a barred ship is cleared again first, if it can still bring the pilot for another turn" {
  expect run(
    [
      pilot(0, "Ada", "sea"),
      arrive(0, "A", "sea", 20),
      arrive(0, "X", "harbor", 70),
      arrive(10, "B", "sea", minutes: 70),
      close(10, "Fog", reopens: 25),
    ],
    Rules { ..usual_rules, launch: 120 },
  ) == "A 25 Ada, X 70 Ada, B 110 Ada"
}

test "a turn is only lost if its ship is held back, or if no pilots could cover it" (seed: u64) {
  scenario = random_port(seed, has_closures: each(false, true), has_priority: each(false, true))
  var dispatcher = Dispatcher(scenario, predicted_water(scenario))
  for bulletin in scenario.log.bulletins {
    promised = dispatcher.channel.cleared
    dispatcher.run(bulletin.at)
    before = dispatcher.channel.cleared
    expect promised.all(turn => before.has(turn) or dispatcher.channel.sailed.has(turn))

    dispatcher.hear(bulletin.news)
    kept = before.filter(turn => has_turn(dispatcher.channel.cleared, turn))
    for turn in before {
      if kept.has(turn) { continue }
      expect dispatcher.lost_turns.any(lost => lost.turn == turn)
      expect not can_be_staffed(
        dispatcher.channel.conditions,
        before.filter(other => other == turn or kept.has(other)),
      )
    }
  }

  for lost in dispatcher.lost_turns {
    is_in_the_way = meets_closure(scenario, lost.at, lost.turn.ship, lost.turn.enters)
    if lost.reason is :closed | :no_pilot { expect is_in_the_way == (lost.reason == :closed) }
  }
}

// A run of turns for few pilots, who can seldom wait for the launch, and then bad news at
// minute 10.
fn upset_port(seed: u64, has_closure: Bool) -> Scenario {
  var rng = random.new(seed)
  ends = ["sea", "harbor"]
  pilots = 1 + rng.below(3)
  ready = List.filled_by(3 + rng.below(4), _ => 10 + rng.below(150))
  var lines = List.filled_by(pilots, id => pilot(0, "p{id}", ends[rng.below(2)]))
  for id, at in ready {
    draft: Meters = if rng.below(4) == 0 { 9 } else { 5 }
    lines.push(arrive(0, "s{id}", ends[rng.below(2)], at, draft, minutes: 5 + rng.below(25)))
  }

  for id, at in ready {
    if rng.below(4) == 0 { lines.push(delay(10, "s{id}", at + rng.below(30))) }
  }

  for id in 1..pilots {
    if rng.below(3) == 0 { lines.push(off(10, "p{id}")) }
  }

  if rng.below(4) == 0 { lines.push(surge(10, -0.3)) }
  lines.push(arrive(10, "newcomer", ends[rng.below(2)], minutes: 5 + rng.below(90)))
  if has_closure {
    closes = 10 + rng.below(100)
    end = ["", "sea", "harbor"][rng.below(3)]
    lines.push(close(10, "Fog", closes, closes + 1 + rng.below(30), end))
  }

  port_with(lines, Rules { ..usual_rules, launch: 40 + rng.below(160), notice: 200 })
}

test "no turn is lost that other lost turns, or a ship that's held back, could save" (seed: u64) {
  scenario = upset_port(seed, has_closure: each(false, true))
  var dispatcher = Dispatcher(scenario, predicted_water(scenario))
  dispatcher.hear(scenario.log.bulletins[0].news)
  dispatcher.run(10)
  before = dispatcher.channel.cleared
  dispatcher.hear(scenario.log.bulletins[1].news)

  known = dispatcher.channel.conditions
  kept = before.filter(turn => has_turn(dispatcher.channel.cleared, turn))
  stranded = dispatcher.lost_turns.filter(lost => lost.reason == :no_pilot).map(lost => lost.turn)
  for group in groups_of(stranded) { expect not is_possible(known, kept + group) }

  for held in dispatcher.lost_turns.filter(lost => lost.reason != :no_pilot) {
    for turn in stranded {
      for enters in 10..400 {
        expect not is_possible(known, kept + [turn, Passage { ..held.turn, enters }])
      }
    }
  }
}

// Ships that mostly bring each other's pilots. Bad news comes in several minutes, mostly for the
// inbound ones, and newcomers want the pilots. Its times are short, so that every minute can be
// tried.
fn relay_port(edit rng: random.Rng) -> Scenario {
  ends = ["sea", "harbor"]
  pilots = 1 + rng.below(2) * rng.below(3)
  var lines = List.filled_by(pilots, id => pilot(0, "p{id}", ends[Int(rng.below(6) == 0)]))
  sides = List.filled_by(4 + rng.below(6), id => (id + Int(rng.below(10) == 0)) % 2)
  var ready = List<Int>()
  for id, side in sides {
    ready.push((ready.last() else 0) + 3 + rng.below(7))
    draft: Meters = if rng.below(4) == 0 { 9 } else { 5 }
    lines.push(arrive(0, "s{id}", ends[side], ready[id], draft, minutes: 1 + rng.below(4)))
  }

  for at in 1..=3 {
    for id, side in sides {
      if rng.below([2, 10][side]) > 0 { continue }
      ready[id] += rng.below([3, 3, 3, 15, 200][rng.below(5)])
      lines.push(delay(at, "s{id}", ready[id]))
    }

    closes = at + rng.below(40)
    lines.push(match rng.below(6) {
      0 if pilots > 1 => off(at, "p{rng.below(pilots)}")
      1 => surge(at, Meters.units(-rng.below(20)))
      2 => close(at, "c{at}", closes, closes + 1 + rng.below(8), ends[rng.below(2)])
      else => on(at, "p{rng.below(pilots)}")
    })

    if rng.below(2) == 0 {
      lines.push(arrive(at, "n{at}", "sea", minutes: 1 + rng.below(20)))
    }
  }

  (headway, launch, notice) = (1 + rng.below(2), 6 + rng.below(25), 1 + rng.below(100))
  port_with(lines, Rules { ..usual_rules, headway, launch, notice })
}

fn expect_no_needless_loss(scenario: Scenario) {
  var dispatcher = Dispatcher(scenario, predicted_water(scenario))
  var held_back = List<Ship>()
  for bulletin in scenario.log.bulletins {
    dispatcher.run(bulletin.at)
    before = dispatcher.channel.cleared
    held_back.retain(ship => (dispatcher.channel.sailed + before).all(turn => turn.ship != ship))

    dispatcher.hear(bulletin.news)
    kept = before.filter(turn => has_turn(dispatcher.channel.cleared, turn))
    var stranded = List<Passage>()
    for lost in dispatcher.lost_turns.filter(each => each.at == bulletin.at) {
      if lost.reason == :no_pilot {
        stranded.push(lost.turn)
      } else {
        held_back.push(lost.turn.ship)
      }
    }

    for group in groups_of(stranded) {
      expect first_rescue(dispatcher.channel, kept + group, held_back) is none
    }
  }
}

test "no turn is lost that one or two ships could save, whenever they were held back" (seed: u64) {
  var rng = random.new(seed)
  for _ in 0..20 { expect_no_needless_loss(relay_port(edit rng)) }
}
