// Chooses which waiting ship is cleared next. It only picks among the channel's offers, so a poor
// choice here can cost time but can't be unsafe.
//
// These are the rules, in the order that they apply, which is also their order in this file:
// 1. The ship that can enter soonest goes next. That forms convoys, since a ship can follow another
//    after a headway, while an opposing one has to wait for the channel to empty.
// 2. It gives way to a closing tide,
// 3. or else to a priority ship,
// 4. or else to the other end after a full convoy.
// 5. If that first choice would cost another ship its tide, and that one would cost none, it goes
//    instead.
part proofs/convoys

import ./channel { Channel }
import ./conditions { Conditions }
import ./traffic { Passage, Ship }
import ./units { Minute }

// A tide that closes this soon after the next ship is through is treated as at risk.
const tide_margin_minutes = 120

// Rule 1. The first minute before `limit` at which any of these ships could enter. They have to be
// in the order that they're ready, since a log may announce thousands long before they're due.
pub fn first_opening(channel: Channel, ships: [Ship], limit: Int) -> Passage? {
  proved require are_in_ready_order(channel.conditions, ships)
  claim if result is some(passage) { ships.has(passage.ship) and channel.can_clear(passage) }
  claim if result is some(passage) { passage.enters < limit }

  claim every other: Passage {
    if ships.has(other.ship) and other.enters < (result?.enters else limit) {
      not channel.can_clear(other)
    }
  }

  if not channel.conditions.pilots.any(pilot => pilot.is_on_duty) { return none }
  for minute in channel.now..min(limit, channel.conditions.water.end()) {
    invariant every other: Passage {
      if ships.has(other.ship) and other.enters < minute { not channel.can_clear(other) }
    }

    for at, ship in ships {
      invariant every other: Passage {
        if ships[..at].has(other.ship) and other.enters == minute { not channel.can_clear(other) }
      }

      if not channel.conditions.is_ready(ship, minute) { break }
      if channel.offer(ship, minute) is some(passage) { return passage }
    }
  }

  none
}

// The passage to clear, once rules 2 to 5 have decided whether `soonest` gives way. `waiting`
// begins with the ship that has waited longest.
pub fn final_choice(channel: Channel, waiting: [Ship], soonest: Passage) -> Passage {
  proved require are_in_ready_order(channel.conditions, waiting)
  proved require waiting.has(soonest.ship) and channel.can_clear(soonest)
  claim waiting.has(result.ship) and channel.can_clear(result)
  claim spares_tides(channel, waiting, result)

  // Only a closing tide goes before priority. That includes one that would close before a ship
  // that goes for its own tide is through.
  claim respects_priority(channel, waiting, result)
    or goes_for_tide(channel, waiting, soonest, result)
    or (costs_no_tide(channel, waiting, result) and any picked: Passage {
      waiting.has(picked.ship)
        and channel.can_clear(picked)
        and goes_for_tide(channel, waiting, soonest, picked)
        and shuts_out(channel, waiting, picked, result)
    })

  // No ship loses its tide that could have been through by every other's last chance.
  claim every other: Passage {
    if shuts_out(channel, waiting, result, other) { not costs_no_tide(channel, waiting, other) }
  }

  picked = first_choice(channel, waiting, soonest)

  // No rival's tide closes before the picked ship's, so rule 5 can't apply if that has time.
  if has_time(channel, picked, through_at(channel, picked)) { return picked }
  goes_instead(channel, waiting, picked) else picked
}

// The passage that rules 2 to 4 put next, which rule 5 may still overrule.
fn first_choice(channel: Channel, waiting: [Ship], soonest: Passage) -> Passage {
  proved require are_in_ready_order(channel.conditions, waiting)
  proved require waiting.has(soonest.ship) and channel.can_clear(soonest)
  claim waiting.has(result.ship) and channel.can_clear(result)
  claim spares_tides(channel, waiting, result)
  claim respects_priority(channel, waiting, result)
    or goes_for_tide(channel, waiting, soonest, result)

  var chosen = soonest
  var next = tide_or_priority(channel, waiting, soonest)
  if next is none and other_ends_turn(channel, waiting, soonest) is some(opposing) {
    chosen = opposing
    next = tide_or_priority(channel, waiting, opposing)
  }

  // A ship that's moved up may be in the channel for longer, and put other tides at risk. This
  // ends, since each ship is among its own rivals, and so only gives way to a more urgent one.
  while next is some(moved_up) and moved_up != chosen {
    invariant waiting.has((next else chosen).ship) and channel.can_clear(next else chosen)
    invariant respects_priority(channel, waiting, next else chosen)
      or goes_for_tide(channel, waiting, soonest, next else chosen)

    chosen = moved_up
    next = most_urgent(channel, waiting, chosen)
  }

  chosen
}

// The rival with the best reason to go next, if any has one. That may be the passage's own ship.
fn tide_or_priority(channel: Channel, waiting: [Ship], passage: Passage) -> Passage? {
  proved require are_in_ready_order(channel.conditions, waiting)
  claim if result is some(rival) { waiting.has(rival.ship) and channel.can_clear(rival) }
  claim if (result else passage) == passage { spares_tides(channel, waiting, passage) }
  claim respects_priority(channel, waiting, result else passage)
    or (result is some(urgent) and is_at_risk(channel.conditions, urgent, passage))

  most_urgent(channel, waiting, passage) else first_with_priority(channel, waiting, passage)
}

// Rule 2. Of the rivals whose tides this passage puts at risk, the one whose tide closes first.
fn most_urgent(channel: Channel, waiting: [Ship], passage: Passage) -> Passage? {
  proved require are_in_ready_order(channel.conditions, waiting)
  claim if result is some(urgent) { waiting.has(urgent.ship) and channel.can_clear(urgent) }
  claim if result is some(urgent) { is_at_risk(channel.conditions, urgent, passage) }
  claim if result is some(urgent) and waiting.has(passage.ship) and channel.can_clear(passage) {
    every minute: Int {
      if can_wait(channel.conditions, urgent, minute) {
        can_wait(channel.conditions, passage, minute)
      }
    }
  }

  claim if (result else passage) == passage { spares_tides(channel, waiting, passage) }

  // This step makes the proof much quicker.
  prove every other: Passage {
    if channel.can_clear(other) { can_wait(channel.conditions, other, other.enters) }
  } by {
    prove tide_lasts(channel.conditions, other, other.enters)
      and not is_barred_until_set_time(channel.conditions, other.ship, other.enters)
  }

  margin = max(tide_margin_minutes, channel.conditions.rules.launch)
  at_risk_until = through_at(channel, passage) + margin
  urgent = try rivals(channel, waiting, passage)
    .min_by(rival => too_late_at(channel, rival, at_risk_until))
  too_late = too_late_at(channel, urgent, at_risk_until)
  if too_late >= at_risk_until { return none }

  // So does this one.
  prove not can_wait(channel.conditions, urgent, too_late)
  urgent
}

// Rule 3. Of the rivals with priority, the one that can enter soonest.
fn first_with_priority(channel: Channel, waiting: [Ship], passage: Passage) -> Passage? {
  proved require are_in_ready_order(channel.conditions, waiting)
  claim if result is some(first) { waiting.has(first.ship) and channel.can_clear(first) }
  claim respects_priority(channel, waiting, result else passage)

  known = channel.conditions
  through = through_at(channel, passage)
  ships = ready_before(known, waiting, through).filter(ship => known.has_priority(ship))
  first_opening(channel, ships, through)
}

// Rule 4. The opposing ship that goes next, if this passage would follow a full convoy.
fn other_ends_turn(channel: Channel, waiting: [Ship], passage: Passage) -> Passage? {
  proved require are_in_ready_order(channel.conditions, waiting)
  claim if result is some(opposing) { waiting.has(opposing.ship) and channel.can_clear(opposing) }
  claim if result is some(opposing) {
    opposing.enters < passage.leaves() + channel.conditions.rules.headway
  }

  if not is_convoy_full(channel, passage) { return none }
  rivals(channel, waiting, passage)
    .filter(rival => rival.ship.from != passage.ship.from)
    .min_by(rival => rival.enters)
}

// Whether a whole convoy goes the same way just ahead of this passage.
fn is_convoy_full(channel: Channel, passage: Passage) -> Bool {
  size = channel.conditions.rules.convoy
  ahead =
    channel.sailed.last_items(size) + channel.cleared.filter(other => other.enters < passage.enters)
  ahead.last_items(size).count(other => other.ship.from == passage.ship.from) == size
}

// Rule 5. Of the ships that would lose their tides to this passage, and cost no other its own, the
// one whose tide closes first.
fn goes_instead(channel: Channel, waiting: [Ship], picked: Passage) -> Passage? {
  proved require are_in_ready_order(channel.conditions, waiting)
  claim if result is some(rival) {
    shuts_out(channel, waiting, picked, rival) and costs_no_tide(channel, waiting, rival)
  }

  claim if result is some(rival) { is_first_opening(channel, rival) }
  claim every other: Passage {
    if result is none and shuts_out(channel, waiting, picked, other) {
      not costs_no_tide(channel, waiting, other)
    }
  }

  shut_out = shut_out_by(channel, waiting, picked)
  var harmless = List<Passage>()
  for at, rival in shut_out {
    invariant every found in harmless {
      shut_out.has(found) and costs_no_tide(channel, waiting, found)
    }

    invariant every done in shut_out[..at] {
      every later: Passage {
        if harmless.is_empty() and later.ship == done.ship and done.enters <= later.enters {
          not costs_no_tide(channel, waiting, later)
        }
      }
    }

    if is_harmless(channel, waiting, rival) { harmless.push(rival) }
  }

  through = through_at(channel, picked)
  harmless.min_by(rival => too_late_at(channel, rival, through))
}

// Whether this passage would cost no other ship its tide.
fn is_harmless(channel: Channel, waiting: [Ship], passage: Passage) -> Bool {
  proved require are_in_ready_order(channel.conditions, waiting)
  claim if result { costs_no_tide(channel, waiting, passage) }

  // A ship that would cost another its tide would still do so if it went later.
  claim every later: Passage {
    if not result and later.ship == passage.ship and passage.enters <= later.enters {
      not costs_no_tide(channel, waiting, later)
    }
  }

  shut_out_by(channel, waiting, passage).is_empty()
}

// The other ships' first openings on tides that would close before this passage is through.
fn shut_out_by(channel: Channel, waiting: [Ship], passage: Passage) -> List<Passage> {
  proved require are_in_ready_order(channel.conditions, waiting)
  claim every rival in result { shuts_out(channel, waiting, passage, rival) }
  claim every rival in result { is_first_opening(channel, rival) }
  claim every other: Passage {
    if shuts_out(channel, waiting, passage, other) {
      any rival in result { rival.ship == other.ship and rival.enters <= other.enters }
    }
  }

  through = through_at(channel, passage)
  rivals(channel, waiting, passage)
    .filter(rival => rival.ship != passage.ship and not has_time(channel, rival, through))
}

// The first opening of each ship that could enter before this passage is through.
fn rivals(channel: Channel, waiting: [Ship], passage: Passage) -> List<Passage> {
  proved require are_in_ready_order(channel.conditions, waiting)
  claim every rival in result { waiting.has(rival.ship) and channel.can_clear(rival) }
  claim every rival in result { is_first_opening(channel, rival) }
  claim every rival in result {
    rival.enters < passage.leaves() + channel.conditions.rules.headway
  }

  claim every other: Passage {
    if waiting.has(other.ship)
        and channel.can_clear(other)
        and other.enters < passage.leaves() + channel.conditions.rules.headway {
      any rival in result { rival.ship == other.ship and rival.enters <= other.enters }
    }
  }

  through = through_at(channel, passage)
  ready_before(channel.conditions, waiting, through)
    .filter_map(ship => first_opening(channel, [ship], through))
}

// A ship is through a headway after it leaves, since any other could then enter. The claims work
// this out for themselves, so that they don't share a slip in it.
fn through_at(channel: Channel, passage: Passage) -> Int {
  passage.leaves() + channel.conditions.rules.headway
}

fn ready_before(known: Conditions, waiting: [Ship], limit: Int) -> [Ship] {
  waiting[..waiting.partition_point(ship => known.ready[ship.id] < limit)]
}

// Whether the ship's last chance on this tide is at that minute or later.
fn has_time(channel: Channel, passage: Passage, until: Int) -> Bool {
  claim result == can_wait(channel.conditions, passage, until)

  too_late_at(channel, passage, until + 1) > until
}

// The first minute at which it would be too late to enter on this tide, or `limit` if that's
// sooner.
fn too_late_at(channel: Channel, passage: Passage, limit: Int) -> Int {
  claim result <= limit
  claim every minute: Int {
    if minute < limit {
      can_wait(channel.conditions, passage, minute) == (minute < result)
    }
  }

  // If a closure spans the limit, this looks past it for a chance on the same tide.
  var too_late: Int = passage.enters
  while channel.conditions.has_water(passage.ship, too_late) {
    if too_late >= limit
        and not is_barred_until_set_time(channel.conditions, passage.ship, too_late) {
      return limit
    }

    too_late += 1
  }

  too_late = min(too_late, limit)
  while too_late > passage.enters
      and is_barred_until_set_time(channel.conditions, passage.ship, too_late - 1) {
    too_late -= 1
  }

  too_late
}

// A closure until further notice may be lifted at any time, so it takes no chance from a tide.
fn is_barred_until_set_time(known: Conditions, ship: Ship, enters: Minute) -> Bool {
  known.closures.any(closure => closure.reopens is not none and closure.bars(ship, enters))
}
