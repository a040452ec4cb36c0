import random
import ./models { first_rescue, groups_of, is_possible }
import ./samples { usual_rules }
import ./traffic { Closure, End, has_turn }
import ./water { Water }

data Upset { channel: Channel, stranded: List<Passage> = [], held_back: List<Ship> = [] }

fn mostly(edit rng: random.Rng, end: End) -> End {
  if rng.below(4) == 0 { end.other() } else { end }
}

fn announce(edit channel: Channel, edit rng: random.Rng, usual_end: End, ready: Int) -> Ship {
  id = channel.conditions.ready.size
  ship = Ship { id, from: mostly(edit rng, usual_end), draft: 5, minutes: 1 + rng.below(7) }
  _ = channel.hear([:arrival(ship, ready)])
  ship
}

// Any mix of cleared turns, turns with no pilot and held-back ships, within an hour or so. Most
// turns are outbound, and most pilots and held-back ships are at sea.
fn random_upset(edit rng: random.Rng) -> Upset {
  rules = Rules { ..usual_rules, headway: 1 + rng.below(3), launch: 5 + rng.below(60) }
  water = Water { start: 0, depths: List.filled(200, 10) }
  posts = List.filled_by(1 + rng.below(3), _ => mostly(edit rng, :sea))
  var upset = Upset { channel: Channel(rules, water, posts) }
  for id in 0..posts.size { _ = upset.channel.hear([:duty(id, true)]) }

  closes = rng.below(60)
  _ = upset.channel.hear([:close(Closure { id: 0, end: none, closes, reopens: closes + 1 })])

  var turns = List<Passage>()
  for _ in 0..3 + rng.below(4) {
    ship = announce(edit upset.channel, edit rng, :harbor, 0)
    var turn = Passage.unstaffed(ship, turns.last()?.enters else rng.below(15))
    while not turns.all(other => keep_apart(other, turn, rules.headway)) { turn.enters += 1 }
    turn.enters += rng.below(2) * rng.below(15)
    turns.push(turn)
  }

  for turn in reverse turns {
    if rng.below(2) == 0 and upset.channel.offer(turn.ship, turn.enters) is some(offered) {
      upset.channel.clear(offered)
    } else if upset.channel.is_open(turn.ship, turn.enters) {
      upset.stranded.insert(0, turn)
    }
  }

  for _ in 0..1 + rng.below(4) {
    ready = rng.below(2) * rng.below(20)
    upset.held_back.push(announce(edit upset.channel, edit rng, :sea, ready))
  }

  upset
}

fn entries(plan: [Passage]) -> List<(Int, Int)> {
  plan.map(turn => (Int(turn.enters), Int(turn.ship.id))).sorted()
}

// If Quick followed Slow, it would land a pilot in time, but be in the way of the turn at 55.
test "a late ship that waits for another keeps clear of the turns that they save" {
  water = Water { start: 0, depths: List.filled(200, 10) }
  var channel = Channel(Rules { ..usual_rules, launch: 200 }, water, [:sea, :sea])
  slow = Ship { id: 0, from: :sea, draft: 5, minutes: 30 }
  quick = Ship { ..slow, id: 1, minutes: 20 }
  _ = channel.hear([:duty(0, true), :duty(1, true), :arrival(slow, 10), :arrival(quick, 5)])

  var stranded = List<Passage>()
  for (id, enters) in [(2, 55), (3, 65)] {
    ship = Ship { ..slow, id, from: :harbor }
    _ = channel.hear([:arrival(ship, 0)])
    stranded.push(Passage.unstaffed(ship, enters))
  }

  expect entries(save_turns(channel, stranded, [slow, quick]))
    == [(5, 1), (15, 0), (55, 2), (65, 3)]
}

test "a turn is saved by the fewest and most recent ships, at the first minutes" (seed: u64) {
  var rng = random.new(seed)
  for _ in 0..10 {
    Upset { channel, stranded, held_back } = random_upset(edit rng)
    for turn in stranded {
      expected = first_rescue(channel, channel.cleared + [turn], held_back) else channel.cleared
      expect entries(save_turns(channel, [turn], held_back)) == entries(expected)
    }
  }
}

test "no more of the turns could be saved, with any two ships at any minutes" (seed: u64) {
  var rng = random.new(seed)
  for _ in 0..10 {
    Upset { channel, stranded, held_back } = random_upset(edit rng)
    plan = save_turns(channel, stranded, held_back)
    expect is_possible(channel.conditions, plan)
      and channel.cleared.all(turn => has_turn(plan, turn))

    kept = channel.cleared + stranded.filter(turn => has_turn(plan, turn))
    for group in groups_of(stranded.filter(turn => not has_turn(plan, turn))) {
      expect first_rescue(channel, kept + group, held_back) is none
    }
  }
}
