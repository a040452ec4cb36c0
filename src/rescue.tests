import random
import ./samples { first_rescue, groups_of, is_possible, usual_rules }
import ./traffic { Closure, End, has_turn }
import ./water { Water }

data Upset { channel: Channel, stranded: List<Passage> = [], held_back: List<Ship> = [] }

fn mostly(edit rng: random.Rng, end: End) -> End {
  if rng.below(4) == 0 { end.other() } else { end }
}

fn announce(edit channel: Channel, edit rng: random.Rng, usual_end: End, ready: Int) -> Ship {
  id = channel.conditions.ready.size
  ship = Ship { id, from: mostly(edit rng, usual_end), draft: 5, minutes: 1 + rng.below(4) }
  _ = channel.hear([:arrival(ship, ready)])
  ship
}

// Any mix of cleared turns, turns with no pilot and held-back ships, within an hour or so. Most
// turns are outbound, and most pilots and held-back ships are at sea.
fn random_upset(edit rng: random.Rng) -> Upset {
  rules = Rules { ..usual_rules, headway: 1 + rng.below(2), launch: 5 + rng.below(60) }
  water = Water { start: 0, depths: List.filled(200, 10) }
  posts = List.filled_by(1 + rng.below(3), _ => mostly(edit rng, :sea))
  var upset = Upset { channel: Channel(rules, water, posts) }
  for id in 0..posts.size { _ = upset.channel.hear([:duty(id, true)]) }

  closes = rng.below(60)
  _ = upset.channel.hear([:close(Closure { id: 0, end: none, closes, reopens: closes + 1 })])

  var turns = List<Passage>()
  for _ in 0..3 + rng.below(4) {
    enters = (turns.last()?.leaves() else 0) + rules.headway + rng.below(12)
    turns.push(Passage {
      ship: announce(edit upset.channel, edit rng, :harbor, 0),
      enters,
      pilot: 0,
    })
  }

  for turn in reverse turns {
    if rng.below(2) == 0 and upset.channel.offer(turn.ship, turn.enters) is some(offered) {
      upset.channel.clear(offered)
    } else if upset.channel.is_open(turn.ship, turn.enters) {
      upset.stranded.insert(0, turn)
    }
  }

  for _ in 0..1 + rng.below(4) {
    ready = rng.below(2) * rng.below(20)
    upset.held_back.push(announce(edit upset.channel, edit rng, :sea, ready))
  }

  upset
}

fn entries(plan: [Passage]) -> List<(Int, Int)> {
  plan.map(turn => (Int(turn.enters), Int(turn.ship.id))).sorted()
}

test "a turn is saved by the fewest and most recent ships, at the first minutes" (seed: u64) {
  var rng = random.new(seed)
  for _ in 0..10 {
    Upset { channel, stranded, held_back } = random_upset(edit rng)
    for turn in stranded {
      expected = first_rescue(channel, channel.cleared + [turn], held_back) else channel.cleared
      expect entries(save_turns(channel, [turn], held_back)) == entries(expected)
    }
  }
}

test "no more of the turns could be saved, with any two ships at any minutes" (seed: u64) {
  var rng = random.new(seed)
  for _ in 0..10 {
    Upset { channel, stranded, held_back } = random_upset(edit rng)
    plan = save_turns(channel, stranded, held_back)
    expect is_possible(channel.conditions, plan)
      and channel.cleared.all(turn => has_turn(plan, turn))

    kept = channel.cleared + stranded.filter(turn => has_turn(plan, turn))
    for group in groups_of(stranded.filter(turn => not has_turn(plan, turn))) {
      expect first_rescue(channel, kept + group, held_back) is none
    }
  }
}
