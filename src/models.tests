// Slow, plain models that several tests compare the program with. They work each answer out for
// themselves, so don't merge one with the code that it checks, however alike they look.
import ./channel { Channel }
import ./conditions { Conditions }
import ./scenario { Scenario }
import ./traffic { Passage, Ship }

// Whether the ship would be under way in a closed minute, by all that the log had said by
// `known_at`.
pub fn meets_closure(scenario: Scenario, known_at: Int, ship: Ship, enters: Int) -> Bool {
  var met = Map<Int, Int>()  // For each closure in the way, the first minute that it's met.
  for bulletin in scenario.log.bulletins {
    if bulletin.at > known_at { break }
    for news in bulletin.news {
      if news is :close(closure) and closure.end != ship.from.other() {
        minute = max(enters, closure.closes)
        if minute < enters + ship.minutes and minute < (closure.reopens else (minute + 1)) {
          met[closure.id] = minute
        }
      }

      if news is :open(id) {
        met.retain((which, minute) => which != id or minute < bulletin.at)
      }
    }
  }

  not met.is_empty()
}

// Tries every way to give the passages from `place` on a pilot.
pub fn can_be_staffed(conditions: Conditions, take plan: List<Passage>, place: Size = 0) -> Bool {
  if place == plan.size { return true }
  for pilot in 0..conditions.pilots.size {
    plan[place].pilot = pilot
    if conditions.allow(plan[..=place]) and can_be_staffed(conditions, plan, place + 1) {
      return true
    }
  }

  false
}

fn are_spaced(known: Conditions, passages: [Passage]) -> Bool {
  plan = passages.sorted_by(passage => passage.enters)
  for i in 1..plan.size {
    (ahead, behind) = (plan[i - 1], plan[i])
    gap = if ahead.ship.from == behind.ship.from {
      min(behind.enters - ahead.enters, behind.leaves() - ahead.leaves())
    } else {
      behind.enters - ahead.leaves()
    }

    if gap < known.rules.headway { return false }
  }

  true
}

// Whether these passages could all be made safely, with any pilots.
pub fn is_possible(known: Conditions, passages: [Passage]) -> Bool {
  are_spaced(known, passages) and can_be_staffed(known, passages.sorted_by(each => each.enters))
}

// Every way to choose one or more of these passages.
pub fn groups_of(passages: [Passage]) -> List<List<Passage>> {
  var groups: List<List<Passage>> = [[]]
  for passage in passages { groups += groups.map(group => group + [passage]) }
  groups[1..]
}

// Tries every way to make a plan possible by adding none of these ships, then one, and then two.
// That takes long on a large port, so `most_ships` can stop it sooner.
pub fn first_rescue(
  channel: Channel,
  plan: [Passage],
  ships: [Ship],
  most_ships: Int = 2,
) -> List<Passage>? {
  var choices: List<List<Ship>> = [[]]
  for ship in ships { choices.push([ship]) }
  for at, first in ships {
    for second in ships[at + 1..] { choices.push([first, second]) }
  }

  for choice in choices.filter(each => each.size <= most_ships) {
    if at_first_minutes(channel, plan, choice) is some(found) { return found }
  }

  none
}

fn at_first_minutes(channel: Channel, plan: [Passage], ships: [Ship]) -> List<Passage>? {
  known = channel.conditions
  [ship, ..] = ships else return if is_possible(known, plan) { plan } else { none }
  for enters in channel.now..(plan.map(turn => turn.enters).max() else 0) {
    more = plan + [Passage { ship, enters, pilot: 0 }]  // is_possible tries every pilot.
    if known.is_ready(ship, enters)
        and are_spaced(known, channel.sailed + more)
        and at_first_minutes(channel, more, ships[1..]) is some(found) {
      return found
    }
  }

  none
}
