// Saves the turns that only lack a pilot, which are called stranded. It shares out the pilots
// again, and if that isn't enough, clears ships that were held back, so that they carry pilots
// across. Those are the late ships, and their new turns are the late turns.
import ./channel { Channel, keep_apart }
import ./crew
import ./pilots { Position }
import ./traffic { Passage, Rules, Ship, has_turn, times_in }

// No ship has more than one turn among these and the plan's.
pub spec fn are_new(turns: [Passage], plan: [Passage]) -> Bool {
  every ship: Ship { times_in(turns, ship) + times_in(plan, ship) <= 1 }
}

// `more` has the plan's ships, and may add these others, once each.
pub spec fn only_adds(
  more: [Passage],
  plan: [Passage],
  turns: [Passage],
  held_back: [Ship],
) -> Bool {
  every ship: Ship {
    times_in(more, ship) == times_in(plan, ship)
      or (times_in(plan, ship) == 0
        and times_in(more, ship) == 1
        and (times_in(turns, ship) > 0 or held_back.has(ship)))
  }
}

// The cleared turns, with the stranded ones that can be saved and the late ones that save them.
// `held_back` begins with the ship to prefer.
pub fn save_turns(channel: Channel, stranded: [Passage], held_back: [Ship]) -> List<Passage> {
  proved require are_new(stranded, channel.cleared)
  claim only_adds(result, channel.cleared, stranded, held_back)

  var plan = copy channel.cleared
  loop {
    invariant only_adds(plan, channel.cleared, stranded, held_back)

    still_stranded = stranded.filter(turn => fits(channel, plan, turn))
    plan = with_pilots_alone(channel, plan, still_stranded)
      else with_more_late_ships(channel, plan, still_stranded, held_back)
      else with_late_ships_chosen_again(channel, plan, stranded, held_back)
      else return plan
  }
}

fn fits(channel: Channel, plan: [Passage], passage: Passage) -> Bool {
  headway = channel.conditions.rules.headway
  plan.all(other => other.ship != passage.ship and keep_apart(other, passage, headway))
}

// Adds the earliest stranded turn that it can. Several in a row may fit where one alone doesn't,
// as when the second brings a pilot back for a later job.
fn with_pilots_alone(channel: Channel, plan: [Passage], stranded: [Passage]) -> List<Passage>? {
  proved require are_new(stranded, plan)
  claim if result is some(more) { only_adds(more, plan, stranded, []) }

  for first in 0..stranded.size {
    for last in first..stranded.size {
      if crew.staff(channel.conditions, plan, stranded[first..=last]) is some(more) { return more }
    }
  }

  none
}

// Keeps the whole plan, and adds a stranded turn with late ships of its own.
fn with_more_late_ships(
  channel: Channel,
  plan: [Passage],
  stranded: [Passage],
  held_back: [Ship],
) -> List<Passage>? {
  proved require are_new(stranded, plan)
  claim if result is some(more) { only_adds(more, plan, stranded, held_back) }

  save_one(channel, Draft { staffed: plan, unstaffed: [] }, stranded, held_back)
}

// Drops the plan's late ships, since a turn that's still stranded may need one of them. Those that
// are chosen instead have to save that turn, and all that the plan saved.
fn with_late_ships_chosen_again(
  channel: Channel,
  plan: [Passage],
  stranded: [Passage],
  held_back: [Ship],
) -> List<Passage>? {
  proved require are_new(stranded, channel.cleared)
  claim if result is some(more) { only_adds(more, channel.cleared, stranded, held_back) }

  if not plan.any(turn => held_back.has(turn.ship)) { return none }

  saved = stranded.filter(turn => has_turn(plan, turn))
  still_stranded = stranded.filter(turn => not has_turn(plan, turn))
  save_one(channel, Draft { staffed: channel.cleared, unstaffed: saved }, still_stranded, held_back)
}

// The turns that a search has to keep: those that have their pilots, and those that need them.
type Draft { staffed: [Passage], unstaffed: [Passage] }

// Makes a plan of the draft and the earliest stranded turn that one late ship can save, or else
// that two can.
fn save_one(
  channel: Channel,
  draft: Draft,
  stranded: [Passage],
  held_back: [Ship],
) -> List<Passage>? {
  proved require are_new(draft.unstaffed + stranded, draft.staffed)
  claim if result is some(more) {
    only_adds(more, draft.staffed, draft.unstaffed + stranded, held_back)
  }

  if stranded.is_empty() { return none }

  kept = draft.staffed + draft.unstaffed
  chances = held_back.map(ship => chances_for(channel, kept, stranded, ship))
  prove every way: List<Passage> {
    every ship: Ship {
      if is_drawn_from(way, chances) and times_in(way, ship) > 0 {
        held_back.has(ship) and times_in(kept, ship) == 0
      }
    }
  }

  first_that_works(channel, draft, stranded, ways_with_one_ship(chances))
    else first_that_works(channel, draft, stranded, ways_with_two_ships(channel, kept, chances))
}

// Tries each way for each stranded turn. A way is a list of late turns.
fn first_that_works(
  channel: Channel,
  draft: Draft,
  stranded: [Passage],
  ways: [List<Passage>],
) -> List<Passage>? {
  proved require are_new(draft.unstaffed + stranded, draft.staffed)
  proved require every way in ways { are_new(way, draft.staffed + draft.unstaffed) }
  claim if result is some(more) {
    any way in ways {
      only_adds(more, draft.staffed, draft.unstaffed + stranded + way, [])
    }
  }

  for turn in stranded {
    for way in ways {
      if fits(channel, way, turn)
          and crew.staff(channel.conditions, draft.staffed, draft.unstaffed + [turn] + way)
            is some(more) {
        return more
      }
    }
  }

  none
}

// The way clears ships that have chances, once each.
spec fn is_drawn_from(way: [Passage], chances: [List<Passage>]) -> Bool {
  are_new(way, []) and every late_turn in way {
    any own in chances {
      any chance in own { chance.ship == late_turn.ship }
    }
  }
}

// `chances` has a list for each held-back ship. The ways are in order of ship, and then of time.
fn ways_with_one_ship(chances: [List<Passage>]) -> List<List<Passage>> {
  claim every way in result { is_drawn_from(way, chances) }

  chances.flat_map(own => own.map(late_turn => [late_turn]))
}

// The ways are in order of their two ships, and then of time.
fn ways_with_two_ships(
  channel: Channel,
  plan: [Passage],
  chances: [List<Passage>],
) -> List<List<Passage>> {
  claim every way in result { is_drawn_from(way, chances) }

  var found = List<List<Passage>>()
  for at, firsts in chances {
    for seconds in chances[at + 1..] { found += pairs(channel, plan, firsts, seconds) }
  }

  found
}

spec fn is_pair(pair: [Passage], firsts: [Passage], seconds: [Passage]) -> Bool {
  pair.size == 2
    and pair[0].ship != pair[1].ship
    and firsts.any(first => first.ship == pair[0].ship)
    and seconds.any(second => second.ship == pair[1].ship)
}

// If two ships' chances clash, either may wait for the other.
fn pairs(
  channel: Channel,
  plan: [Passage],
  firsts: [Passage],
  seconds: [Passage],
) -> List<List<Passage>> {
  claim every pair in result { is_pair(pair, firsts, seconds) }

  var found = List<List<Passage>>()
  for first in firsts {
    for second in seconds {
      if fits(channel, [first], second) {
        found.push([first, second])
        continue
      }

      if put_off(channel, plan, second, first) is some(later) { found.push([first, later]) }
      if put_off(channel, plan, first, second) is some(later) { found.push([later, second]) }
    }
  }

  found.sorted_by(pair => (pair[0].enters, pair[1].enters))
}

// The first minute from this one that keeps clear of `ahead`, unless the ship's chance ends first.
fn put_off(channel: Channel, plan: [Passage], take late_turn: Passage, ahead: Passage) -> Passage? {
  while channel.is_open(late_turn.ship, late_turn.enters) and fits(channel, plan, late_turn) {
    if fits(channel, [ahead], late_turn) { return late_turn }
    late_turn.enters += 1
  }

  none
}

// The late turns that are worth trying for a ship, in order. One only helps if it's in time for a
// job that the launch would miss.
fn chances_for(
  channel: Channel,
  plan: [Passage],
  stranded: [Passage],
  ship: Ship,
) -> List<Passage> {
  claim every late_turn in result { late_turn.ship == ship and times_in(plan, ship) == 0 }

  launch = channel.conditions.rules.launch
  jobs = plan + stranded
  needed_at = jobs.filter(job => job.ship.from != ship.from).map(job => job.enters)
  var found = List<Passage>()
  for enters in channel.now..(needed_at.max() else channel.now) {
    late_turn = Passage.unstaffed(ship, enters)
    if needed_at.any(minute => late_turn.leaves() <= minute < enters + launch)
        and channel.is_open(ship, enters)
        and fits(channel, plan, late_turn)
        and not could_be_sooner(channel, jobs, late_turn) {
      found.push(late_turn)
    }
  }

  found
}

// Whether a minute sooner, the ship would have the same room and the same choice of pilots. Then
// this can't be the first minute that works, which leaves few pairs of minutes to try.
fn could_be_sooner(channel: Channel, jobs: [Passage], late_turn: Passage) -> Bool {
  if late_turn.enters == channel.now or not channel.is_open(late_turn.ship, late_turn.enters - 1) {
    return false
  }

  Rules { headway, launch, .. } = channel.conditions.rules
  sooner = Passage { ..late_turn, enters: late_turn.enters - 1 }
  positions =
    channel.conditions.pilots.map(pilot => pilot.position) + jobs.map(job => Position.after(job))
  jobs.all(job => keep_apart(job, sooner, headway) or not keep_apart(job, late_turn, headway))
    and positions.all(each => each.can_meet(sooner, launch) == each.can_meet(late_turn, launch))
}
