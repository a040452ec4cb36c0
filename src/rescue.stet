// Saves the turns that only lack a pilot. It shares out the pilots again, and if that isn't enough,
// gives late turns to ships that were held back, so that they carry pilots across.
import ./channel { Channel, keep_apart }
import ./crew
import ./pilots { Position }
import ./traffic { Passage, Rules, Ship, has_turn, times_in }

// No ship has more than one turn among these and the plan's.
pub spec fn are_new(turns: [Passage], plan: [Passage]) -> Bool {
  every ship: Ship { times_in(turns, ship) + times_in(plan, ship) <= 1 }
}

// `more` has the plan's ships, and may add these others, once each.
pub spec fn only_adds(
  more: [Passage],
  plan: [Passage],
  turns: [Passage],
  held_back: [Ship],
) -> Bool {
  every ship: Ship {
    times_in(more, ship) == times_in(plan, ship)
      or (times_in(plan, ship) == 0
        and times_in(more, ship) == 1
        and (times_in(turns, ship) > 0 or held_back.has(ship)))
  }
}

// The cleared turns, with the stranded ones that can be saved and the late ones that save them.
// `held_back` begins with the ship to prefer.
pub fn save_turns(channel: Channel, stranded: [Passage], held_back: [Ship]) -> List<Passage> {
  proved require are_new(stranded, channel.cleared)
  claim only_adds(result, channel.cleared, stranded, held_back)

  var plan = copy channel.cleared
  loop {
    invariant only_adds(plan, channel.cleared, stranded, held_back)

    turns = stranded.filter(turn => fits(channel, plan, turn))
    plan = with_pilots_alone(channel, plan, turns)
      else with_late_ships(channel, plan, turns, held_back)
      else with_other_ships(channel, plan, stranded, held_back)
      else return plan
  }
}

fn fits(channel: Channel, plan: [Passage], passage: Passage) -> Bool {
  headway = channel.conditions.rules.headway
  plan.all(other => other.ship != passage.ship and keep_apart(other, passage, headway))
}

// Adds the earliest of these turns that it can. Several in a row may fit where one alone doesn't,
// as when the second brings a pilot back for a later job.
fn with_pilots_alone(channel: Channel, plan: [Passage], turns: [Passage]) -> List<Passage>? {
  proved require are_new(turns, plan)
  claim if result is some(more) { only_adds(more, plan, turns, []) }

  for first in 0..turns.size {
    for last in first..turns.size {
      if crew.staff(channel.conditions, plan, turns[first..=last]) is some(more) { return more }
    }
  }

  none
}

// Adds the earliest of these turns that one late ship can save, or else that two can. All of those
// in `saved` have to be added with it.
fn with_late_ships(
  channel: Channel,
  plan: [Passage],
  turns: [Passage],
  held_back: [Ship],
  saved: [Passage] = [],
) -> List<Passage>? {
  proved require are_new(saved + turns, plan)
  claim if result is some(more) { only_adds(more, plan, saved + turns, held_back) }

  if turns.is_empty() { return none }

  fixed = plan + saved
  chances = held_back.map(ship => chances_for(channel, fixed, turns, ship))
  for count in 1..=2 {
    ways = choices(channel, fixed, chances, count)
    for turn in turns {
      for late in ways {
        prove every each in late { held_back.has(each.ship) and times_in(fixed, each.ship) == 0 }
        prove every ship: Ship {
          if times_in(late, ship) > 0 { held_back.has(ship) and times_in(fixed, ship) == 0 }
        }

        if fits(channel, late, turn)
            and crew.staff(channel.conditions, plan, saved + [turn] + late) is some(more) {
          return more
        }
      }
    }
  }

  none
}

// Chooses the plan's late ships again, since a turn that's left may need one that was used for
// another.
fn with_other_ships(
  channel: Channel,
  plan: [Passage],
  stranded: [Passage],
  held_back: [Ship],
) -> List<Passage>? {
  proved require are_new(stranded, channel.cleared)
  claim if result is some(more) { only_adds(more, channel.cleared, stranded, held_back) }

  if not plan.any(turn => held_back.has(turn.ship)) { return none }

  saved = stranded.filter(turn => has_turn(plan, turn))
  left = stranded.filter(turn => not has_turn(plan, turn))
  with_late_ships(channel, channel.cleared, left, held_back, saved)
}

// The ways to clear one ship or two, given each one's chances. They're in order of ship, and then
// of time.
fn choices(
  channel: Channel,
  plan: [Passage],
  chances: [List<Passage>],
  count: Int,
) -> List<List<Passage>> {
  claim every late in result {
    are_new(late, []) and every each in late {
      any own in chances {
        any chance in own { chance.ship == each.ship }
      }
    }
  }

  if count == 1 { return chances.flat_map(own => own.map(late => [late])) }

  var found = List<List<Passage>>()
  for at, firsts in chances {
    for seconds in chances[at + 1..] { found += pairs(channel, plan, firsts, seconds) }
  }

  found
}

spec fn is_pair(pair: [Passage], firsts: [Passage], seconds: [Passage]) -> Bool {
  pair.size == 2
    and pair[0].ship != pair[1].ship
    and firsts.any(first => first.ship == pair[0].ship)
    and seconds.any(second => second.ship == pair[1].ship)
}

// If two ships' chances clash, either may wait for the other.
fn pairs(
  channel: Channel,
  plan: [Passage],
  firsts: [Passage],
  seconds: [Passage],
) -> List<List<Passage>> {
  claim every pair in result { is_pair(pair, firsts, seconds) }

  var found = List<List<Passage>>()
  for first in firsts {
    for second in seconds {
      if fits(channel, [first], second) {
        found.push([first, second])
        continue
      }

      if put_off(channel, plan, second, first) is some(later) { found.push([first, later]) }
      if put_off(channel, plan, first, second) is some(later) { found.push([later, second]) }
    }
  }

  found.sorted_by(pair => (pair[0].enters, pair[1].enters))
}

// The first minute from this one that keeps clear of `ahead`, unless the ship's chance ends first.
fn put_off(channel: Channel, plan: [Passage], take late: Passage, ahead: Passage) -> Passage? {
  while channel.is_open(late.ship, late.enters) and fits(channel, plan, late) {
    if fits(channel, [ahead], late) { return late }
    late.enters += 1
  }

  none
}

// The late turns that are worth trying for a ship, in order. One only helps if it's in time for a
// job that the launch would miss.
fn chances_for(channel: Channel, plan: [Passage], turns: [Passage], ship: Ship) -> List<Passage> {
  claim every late in result { late.ship == ship and times_in(plan, ship) == 0 }

  launch = channel.conditions.rules.launch
  jobs = plan + turns
  needed_at = jobs.filter(job => job.ship.from != ship.from).map(job => job.enters)
  var found = List<Passage>()
  for enters in channel.now..(needed_at.max() else channel.now) {
    late = Passage.unstaffed(ship, enters)
    if needed_at.any(minute => late.leaves() <= minute < enters + launch)
        and channel.is_open(ship, enters)
        and fits(channel, plan, late)
        and not could_be_sooner(channel, jobs, late) {
      found.push(late)
    }
  }

  found
}

// Whether a minute sooner, the ship would have the same room and the same choice of pilots. Then
// this can't be the first minute that works, which leaves few pairs of minutes to try.
fn could_be_sooner(channel: Channel, jobs: [Passage], late: Passage) -> Bool {
  if late.enters == channel.now or not channel.is_open(late.ship, late.enters - 1) { return false }

  Rules { headway, launch, .. } = channel.conditions.rules
  sooner = Passage { ..late, enters: late.enters - 1 }
  positions =
    channel.conditions.pilots.map(pilot => pilot.position) + jobs.map(job => Position.after(job))
  jobs.all(job => keep_apart(job, sooner, headway) or not keep_apart(job, late, headway))
    and positions.all(each => each.can_meet(sooner, launch) == each.can_meet(late, launch))
}
