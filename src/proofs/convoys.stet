// The terms that convoys.stet's claims use. They spell out the margin, and when a ship is through,
// so that a slip in the code can't change them too.
part of convoys

pub spec fn are_in_ready_order(known: Conditions, ships: [Ship]) -> Bool {
  every j, later in ships {
    every earlier in ships[..j] {
      known.ready.get(earlier.id) is some(first)
        and known.ready.get(later.id) is some(second)
        and first <= second
    }
  }
}

spec fn is_first_opening(channel: Channel, passage: Passage) -> Bool {
  every other: Passage {
    if other.ship == passage.ship and channel.can_clear(other) { passage.enters <= other.enters }
  }
}

spec fn tide_lasts(known: Conditions, passage: Passage, until: Int) -> Bool {
  every minute: Minute {
    if passage.enters <= minute <= until { known.has_water(passage.ship, minute) }
  }
}

// Whether the ship could put off this passage until then or later, and still go on the same tide.
spec fn can_wait(known: Conditions, passage: Passage, until: Int) -> Bool {
  until < passage.enters or any later: Minute {
    until <= later
      and tide_lasts(known, passage, later)
      and not is_barred_until_set_time(known, passage.ship, later)
  }
}

// No ship's tide closes while the channel is given to one that could have waited longer.
spec fn spares_tides(channel: Channel, waiting: [Ship], chosen: Passage) -> Bool {
  every other: Passage {
    every minute in other.enters..=chosen.leaves() + channel.conditions.rules.headway {
      if waiting.has(other.ship)
          and channel.can_clear(other)
          and can_wait(channel.conditions, chosen, minute) {
        can_wait(channel.conditions, other, minute)
      }
    }
  }
}

// Another waiting ship could make the `other` passage, but its tide closes before this is through.
spec fn shuts_out(channel: Channel, waiting: [Ship], passage: Passage, other: Passage) -> Bool {
  other.ship != passage.ship
    and waiting.has(other.ship)
    and channel.can_clear(other)
    and not can_wait(channel.conditions, other, passage.leaves() + channel.conditions.rules.headway)
}

spec fn costs_no_tide(channel: Channel, waiting: [Ship], passage: Passage) -> Bool {
  every other: Passage { not shuts_out(channel, waiting, passage, other) }
}

// No waiting ship that has priority could enter before this minute.
spec fn no_priority_before(channel: Channel, waiting: [Ship], minute: Int) -> Bool {
  every other: Passage {
    if waiting.has(other.ship)
        and channel.conditions.priority.has(other.ship.id)
        and other.enters < minute {
      not channel.can_clear(other)
    }
  }
}

// No priority ship could enter before the chosen one if that has priority too, or else before it's
// through.
spec fn respects_priority(channel: Channel, waiting: [Ship], chosen: Passage) -> Bool {
  known = channel.conditions
  through = chosen.leaves() + known.rules.headway
  no_priority_before(
    channel,
    waiting,
    if known.priority.has(chosen.ship.id) { chosen.enters } else { through },
  )
}

// The chosen ship's tide closes within the margin after the other would be through.
spec fn is_at_risk(known: Conditions, chosen: Passage, other: Passage) -> Bool {
  not can_wait(known, chosen, other.leaves() + known.rules.headway + max(120, known.rules.launch))
}

// The chosen ship's tide is put at risk by a passage that might have gone next: one that could
// enter before `soonest` is through, or no later than any priority ship could.
spec fn goes_for_tide(
  channel: Channel,
  waiting: [Ship],
  soonest: Passage,
  chosen: Passage,
) -> Bool {
  known = channel.conditions
  any other: Passage {
    waiting.has(other.ship)
      and channel.can_clear(other)
      and (other.enters < soonest.leaves() + known.rules.headway
        or no_priority_before(channel, waiting, other.enters))
      and is_at_risk(known, chosen, other)
  }
}
