import random
import ./models { can_be_staffed, first_rescue, groups_of, is_possible, meets_closure }
import ./replays { predicted_water, replayed, turns }
import ./samples {
  arrive, close, delay, off, on, open, pilot, port_with, priority, random_port, relay_port, surge,
  upset_port, usual_rules,
}
import ./traffic { Rules }

fn run(lines: [Text], rules: Rules = usual_rules) -> Text {
  scenario = port_with(lines, rules)
  turns(scenario, replayed(scenario).passages)
}

fn staffed(lines: [Text]) -> Text {
  run(
    ["Ada", "Ben", "Cy", "Di"].map(name => pilot(0, name, "sea"))
      + [pilot(0, "Eve", "harbor")]
      + lines
  )
}

expect run([]) == ""

test "a full convoy gives way, but only if a ship is waiting at the other end" {
  inbound = ["A", "B", "C", "D"].map(name => arrive(0, name, "sea"))
  expect staffed(inbound) == "A 0 Ada, B 10 Ben, C 20 Cy, D 30 Di"
  expect staffed(inbound + [arrive(0, "X", "harbor")])
    == "A 0 Ada, B 10 Ben, C 20 Cy, X 60 Eve, D 100 Di"
}

test "ships that have already entered count toward a full convoy" {
  pilots = ["Ada", "Ben", "Cy", "Di"].map(name => pilot(0, name, "sea"))
  inbound = ["A", "B", "C", "D"].map(name => arrive(0, name, "sea"))
  rules = Rules { ..usual_rules, launch: 1, notice: 1 }
  expect run(pilots + inbound + [arrive(0, "X", "harbor")], rules)
    == "A 0 Ada, B 10 Ben, C 20 Cy, X 60 Ada, D 100 Ada"
}

test "a ship whose tide is closing goes first, and one with time to spare doesn't" {
  expect staffed([arrive(430, "X", "harbor"), arrive(430, "Deep", "sea", draft: 11.7)])
    == "Deep 430 Ada, X 470 Eve"
  expect staffed([arrive(240, "X", "harbor"), arrive(240, "Deep", "sea", draft: 11.7)])
    == "X 240 Eve, Deep 280 Ada"
}

test "a closing tide doesn't take a cleared ship's turn" {
  expect staffed([arrive(400, "X", "harbor", 430), arrive(410, "Deep", "sea", draft: 11.7)])
    == "X 430 Eve, Deep 960 Ada"
}

test "a pilot isn't kept or swapped for a closing tide" {
  ada = pilot(0, "Ada", "sea")
  expect run([ada, arrive(380, "A", "sea"), arrive(380, "Deep", "sea", 440, draft: 11.7)])
    == "A 380 Ada, Deep 960 Ada"

  // Eve could cross in time for A, and leave Ada free.
  expect run([
    ada,
    pilot(0, "Eve", "harbor"),
    arrive(430, "A", "sea", 490),
    arrive(440, "Deep", "sea", draft: 11.7),
  ]) == "A 490 Ada, Deep 960 Ada"
}

test "a pilot isn't kept or swapped for a priority ship" {
  ada = pilot(0, "Ada", "sea")
  expect run([ada, arrive(0, "A", "sea"), arrive(0, "Ferry", "sea", 40), priority(0, "Ferry")])
    == "A 0 Ada, Ferry 80 Ada"

  // Eve could cross in time for A, and leave Ada free.
  expect run([
    ada,
    pilot(0, "Eve", "harbor"),
    arrive(0, "A", "sea", 60),
    arrive(10, "Ferry", "sea"),
    priority(10, "Ferry"),
  ]) == "A 60 Ada, Ferry 70 Eve"
}

test "a ship only fits in ahead of a priority ship if that leaves it a pilot" {
  lines = [
    pilot(0, "Ada", "sea"),
    arrive(0, "A", "sea"),
    arrive(0, "Ferry", "sea", 39),
    priority(0, "Ferry"),
  ]
  expect run(lines) == "Ferry 39 Ada, A 119 Ada"
  expect run(lines + [pilot(0, "Ben", "sea")]) == "A 0 Ben, Ferry 39 Ada"
}

test "a priority ship that has no pilot holds up no other" {
  expect run([
    pilot(0, "Ada", "sea"),
    arrive(0, "Ferry", "harbor"),
    arrive(0, "A", "sea"),
    priority(0, "Ferry"),
  ]) == "A 0 Ada, Ferry 40 Ada"
}

test "a ship waits for its pilot to come back by launch, however short the notice" {
  lines = [pilot(0, "Ada", "sea"), arrive(0, "A", "sea"), arrive(0, "B", "sea")]
  chatter = List.filled_by(100, at => surge(at, 0))
  expect run(lines + chatter, Rules { ..usual_rules, notice: each(1, 60) }) == "A 0 Ada, B 80 Ada"
}

test "a pilot who goes off duty finishes the passage, and comes back at that end" {
  expect run([
    pilot(0, "Ada", "sea"),
    arrive(0, "A", "sea"),
    off(5, "Ada"),
    arrive(10, "B", "sea"),
    on(200, "Ada"),
  ]) == "A 0 Ada, B 250 Ada"
}

test "a delayed ship is rescheduled, and those behind it stay put" {
  expect staffed([arrive(0, "A", "sea", 20), arrive(0, "B", "sea", 20), delay(5, "A", 25)])
    == "B 30 Ben, A 40 Ada"
}

test "a surge moves only the ship that it leaves short of water" {
  expect staffed([
    arrive(200, "Deep", "sea", draft: 11.7),
    arrive(200, "B", "sea", 250),
    surge(210, -0.3),
  ]) == "B 250 Ben, Deep 270 Ada"
}

test "a ship that can never go holds up no other" {
  expect staffed([
    arrive(0, "Deep", "sea", draft: 13),
    arrive(2850, "A", "sea"),
    arrive(2851, "B", "sea"),
  ]) == "A 2850 Ada"
  expect run([arrive(0, "A", "sea")]) == ""
}

test "a ship keeps its turn through a change of shift" {
  scenario = port_with([
    pilot(0, "Ada", "sea"),
    arrive(0, "A", "sea", 40),
    off(10, "Ada"),
    pilot(10, "Ben", "sea"),
    arrive(10, "B", "sea"),
  ])
  result = replayed(scenario)
  expect turns(scenario, result.passages) == "A 40 Ben, B 120 Ben" and result.lost_turns == []
}

test "a turn is withdrawn at once, and stays listed if the ship gets the same minute back" {
  scenario = port_with([
    pilot(0, "Ada", "sea"),
    arrive(0, "A", "sea", 40),
    off(10, "Ada"),
    pilot(11, "Ben", "sea"),
  ])
  result = replayed(scenario)
  expect turns(scenario, result.passages) == "A 40 Ben"
  expect turns(scenario, result.lost_turns.map(lost => lost.turn)) == "A 40 Ada"
}

test "pilots swap jobs to save a turn" {
  lines = [
    pilot(0, "Ada", "sea"),
    pilot(0, "Ben", "sea"),
    pilot(0, "Eve", "harbor"),
    arrive(0, "A", "sea", 20),
    arrive(0, "B", "sea", 60),
  ]
  expect run(lines) == "A 20 Ada, B 60 Ben"
  expect run(lines + [off(10, "Ada")]) == "A 20 Ben, B 60 Eve"
}

test "two turns are saved together when neither could be alone" {
  lines = [
    pilot(0, "Ada", "sea"),
    pilot(0, "Ben", "sea"),
    arrive(0, "A", "sea", 20),
    arrive(0, "X", "harbor", 60),
    arrive(0, "B", "sea", 100),
  ]
  rules = Rules { ..usual_rules, launch: 200 }
  expect run(lines, rules) == "A 20 Ada, X 60 Ada, B 100 Ben"
  expect run(lines + [off(10, "Ada")], rules) == "A 20 Ben, X 60 Ben, B 100 Ben"
}

test "a turn is only lost if the delayed ship can't bring its pilot in time" {
  lines = [pilot(0, "Ada", "sea"), arrive(0, "A", "sea", 20), arrive(0, "X", "harbor", 80)]
  rules = Rules { ..usual_rules, launch: 200 }
  (ready, lost) = each((40, "[not_ready]"), (41, "[not_ready, no_pilot]"))
  result = replayed(port_with(lines + [delay(10, "A", ready)], rules))
  expect "{result.lost_turns.map(withdrawal => withdrawal.reason)}" == lost
}

test "a delayed ship brings a turn's pilot, even if a third ship wants the channel or the pilot" {
  lines = [pilot(0, "Ada", "sea"), arrive(0, "A", "sea", 20), arrive(0, "X", "harbor", 70)]
  third = each(arrive(10, "B", "sea", minutes: 70), arrive(0, "B", "sea", 110))
  expect run(lines + [third, delay(10, "A", 25)], Rules { ..usual_rules, launch: 120 })
    == "A 25 Ada, X 70 Ada, B 110 Ada"
}

test "a delayed ship brings a turn's pilot, even if a priority ship wants that pilot" {
  lines = [
    pilot(0, "Ada", "sea"),
    arrive(0, "A", "sea", 20),
    arrive(0, "X", "harbor", 70),
    arrive(10, "Ferry", "sea", minutes: 70),
    priority(10, "Ferry"),
    delay(10, "A", 25),
  ]
  expect run(lines, Rules { ..usual_rules, launch: 120 }) == "A 25 Ada, X 70 Ada, Ferry 110 Ada"
}

test "a ship that was never cleared isn't moved up to bring a turn's pilot" {
  lines = [
    pilot(0, "Ada", "sea"),
    arrive(0, "A", "sea", 20),
    arrive(0, "X", "harbor", 80),
    delay(10, "A", 600),
    arrive(10, "B", "sea", 15),
  ]
  rules = Rules { ..usual_rules, launch: 200 }
  expect run(lines, rules) == "B 15 Ada, X 80 Ada, A 600 Ada"
  expect run(lines + [arrive(10, "Slow", "sea", minutes: 70)], rules)
    == "Slow 10 Ada, X 90 Ada, B 130 Ada, A 600 Ada"
}

test "the ship that was held back most recently brings the pilot, if it can" {
  (ready, expected) = each(
    (305, "B 305 Ada, X 345 Ada, A 385 Ada, C 900 Ada"),
    (306, "A 301 Ada, X 345 Ada, B 385 Ada, C 900 Ada"),
  )
  expect run([
    pilot(0, "Ada", "sea"),
    arrive(0, "A", "sea", 10),
    delay(1, "A", 301),
    arrive(1, "B", "sea", 10),
    delay(2, "B", ready),
    arrive(2, "C", "sea", 300),
    arrive(2, "X", "harbor", 345),
    delay(299, "C", 900),
  ]) == expected
}

test "a ship that has been cleared again is no longer held back, even if it then loses its pilot" {
  expect run([
    pilot(0, "Ada", "sea"),
    arrive(0, "A", "sea", 10),
    delay(1, "A", 25),
    off(2, "Ada"),
    on(3, "Ada"),
    delay(3, "A", 301),
    arrive(3, "C", "sea", 300),
    arrive(3, "X", "harbor", 345),
    delay(299, "C", 900),
    arrive(299, "Slow", "sea", minutes: 70),
  ]) == "Slow 299 Ada, X 379 Ada, A 419 Ada, C 900 Ada"
}

// Either A or B could bring Ada for X, but B is too slow to take her back for Y.
test "a held-back ship isn't spent on a turn that another could save, if a second turn needs it" {
  lines = [
    pilot(0, "Ada", "sea"),
    arrive(0, "B", "sea", 10, minutes: 35),
    delay(1, "B", 301),
    arrive(1, "A", "sea", 300),
    arrive(1, "X", "harbor", 350),
    arrive(1, "Ferry", "sea", 390),
    priority(1, "Ferry"),
    arrive(1, "Y", "harbor", 430),
    delay(260, "A", 305),
    delay(260, "Ferry", 900),
  ]
  expect run(lines, Rules { ..usual_rules, launch: 200 })
    == "B 301 Ada, X 350 Ada, A 390 Ada, Y 430 Ada, Ferry 900 Ada"
}

fn reasons(lines: [Text]) -> Text {
  "{replayed(port_with(lines)).lost_turns.map(lost => lost.reason)}"
}

test "a closure withdraws only the turns that it bars" {
  ships = ["A", "B"].map(name => arrive(0, name, "sea", 20))
  expect staffed(ships + [close(5, "Divers", 60, 200)]) == "A 20 Ada, B 30 Ben"
  expect staffed(ships + [close(5, "Divers", 59, 200)]) == "A 20 Ada, B 200 Ben"
  expect staffed(ships + [close(5, "Fog", reopens: 20)]) == "A 20 Ada, B 30 Ben"
  expect staffed(ships + [close(20, "Fog", reopens: 21)]) == "B 30 Ben, A 40 Ada"
  expect staffed(ships + [close(5, "Swell", end: "harbor")]) == "A 20 Ada, B 30 Ben"
}

test "a closure that's called off in the same minute costs no turn" {
  lines = [pilot(0, "Ada", "sea"), arrive(0, "A", "sea", 20), close(5, "Fog")]
  expect reasons(lines + [open(5, "Fog")]) == "[]"
  expect reasons(lines + [open(6, "Fog")]) == "[closed]"
}

test "as a reason, a closure ranks after a delay and low water, and before a missing pilot" {
  lines = [pilot(0, "Ada", "sea"), arrive(200, "Deep", "sea", draft: 11.7)]
  news = [off(210, "Ada"), close(210, "Fog"), surge(210, -1), delay(210, "Deep", 300)]
  (count, reason) = each((1, "no_pilot"), (2, "closed"), (3, "too_shallow"), (4, "not_ready"))
  expect reasons(lines + news[..count]) == "[{reason}]"
}

test "an early open lets a waiting ship go, but moves no cleared ship up" {
  lines = [close(0, "Dredging", reopens: 200), arrive(0, "A", "sea")]
  expect staffed(lines + [open(140, "Dredging")]) == "A 140 Ada"
  expect staffed(lines + [open(141, "Dredging")]) == "A 200 Ada"
}

test "the launch runs during a closure" {
  expect run([pilot(0, "Eve", "harbor"), close(0, "Fog", reopens: 100), arrive(0, "A", "sea")])
    == "A 100 Eve"
}

test "a barred ship is cleared again first, if it can still bring the pilot for another turn" {
  expect run(
    [
      pilot(0, "Ada", "sea"),
      arrive(0, "A", "sea", 20),
      arrive(0, "X", "harbor", 70),
      arrive(10, "B", "sea", minutes: 70),
      close(10, "Fog", reopens: 25),
    ],
    Rules { ..usual_rules, launch: 120 },
  ) == "A 25 Ada, X 70 Ada, B 110 Ada"
}

// Steps through the log. Each turn has to be kept or listed as lost, and none may be lost that up
// to `most_ships` held-back ships could have saved.
fn expect_no_needless_loss(scenario: Scenario, most_ships: Int) {
  var dispatcher = Dispatcher(scenario, predicted_water(scenario))
  var held_back = List<Ship>()  // This is worked out here, and not taken from the dispatcher.
  for bulletin in scenario.log.bulletins {
    promised = dispatcher.channel.cleared
    dispatcher.run(bulletin.at)
    before = dispatcher.channel.cleared
    expect promised.all(turn => before.has(turn) or dispatcher.channel.sailed.has(turn))
    held_back.retain(ship => (dispatcher.channel.sailed + before).all(turn => turn.ship != ship))

    dispatcher.hear(bulletin.news)
    channel = dispatcher.channel
    kept = before.filter(turn => has_turn(channel.cleared, turn))
    withdrawn = dispatcher.lost_turns.filter(lost => lost.at == bulletin.at)
    expect withdrawn.map(lost => lost.turn) == before.filter(turn => not kept.has(turn))

    var stranded = List<Passage>()
    for Withdrawal { at, turn, reason } in withdrawn {
      expect not can_be_staffed(channel.conditions, (kept + [turn]).sorted_by(each => each.enters))
      if reason is :closed | :no_pilot {
        expect meets_closure(scenario, at, turn.ship, turn.enters) == (reason == :closed)
      }

      if reason == :no_pilot { stranded.push(turn) } else { held_back.push(turn.ship) }
    }

    for group in groups_of(stranded) {
      expect first_rescue(channel, kept + group, held_back, most_ships) is none
    }
  }
}

test "on a random port, no turn is lost that sharing out the pilots could save" (seed: u64) {
  scenario = random_port(seed, has_closures: each(false, true), has_priority: each(false, true))
  expect_no_needless_loss(scenario, most_ships: 0)
}

test "after one minute's bad news, no turn is lost that a held-back ship could save" (seed: u64) {
  expect_no_needless_loss(upset_port(seed, has_closure: each(false, true)), most_ships: 1)
}

test "no turn is lost that one or two ships could save, whenever they were held back" (seed: u64) {
  var rng = random.new(seed)
  for _ in 0..20 { expect_no_needless_loss(relay_port(edit rng), most_ships: 2) }
}
