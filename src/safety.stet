// The rules in NOTES.md, in terms of the log alone. The claims on dispatch.replay use these, which
// call none of the scheduler's code, and don't go by what it has recorded.
import ./channel { Withdrawal, strands }
import ./heard { latest_duty, latest_ready, latest_standing, latest_surge, news_in }
import ./logbook { Logbook }
import ./pilots { Pilot }
import ./traffic { Bulletin, Closure, News, Passage, PilotId, Rules, Ship }
import ./water { Water }

pub spec fn heard_by(bulletins: [Bulletin], minute: Int) -> [News] {
  news_in(bulletins.filter(bulletin => bulletin.at <= minute))
}

pub spec fn is_ready(heard: [News], ship: Ship, enters: Int) -> Bool {
  latest_ready(heard, ship.id) is some(ready) and ready <= enters
}

// `water` is as it was before any news.
pub spec fn floats(heard: [News], water: Water, rules: Rules, ship: Ship, enters: Int) -> Bool {
  surge = latest_surge(heard) else water.surge
  every minute in enters..=enters + ship.minutes {
    water.depths.get(minute - water.start) is some(depth)
      and depth + surge - ship.draft >= rules.under_keel
  }
}

// The ship would enter before a closure at its end is over, and leave after it starts.
pub spec fn is_barred(heard: [News], ship: Ship, enters: Int) -> Bool {
  any closure: Closure {
    latest_standing(heard, closure) == true
      and (if closure.end is some(end) { end == ship.from })
      and (if closure.reopens is some(reopens) { enters < reopens })
      and closure.closes < enters + ship.minutes
  }
}

pub spec fn is_on_duty(heard: [News], pilot: PilotId) -> Bool { latest_duty(heard, pilot) == true }

pub spec fn could_go(heard: [News], water: Water, rules: Rules, turn: Passage) -> Bool {
  is_ready(heard, turn.ship, turn.enters)
    and floats(heard, water, rules, turn.ship, turn.enters)
    and not is_barred(heard, turn.ship, turn.enters)
    and is_on_duty(heard, turn.pilot)
}

// By all that had been heard when it entered, the ship was ready, wasn't barred, and had its water
// and its pilot.
pub spec fn was_fit(bulletins: [Bulletin], water: Water, rules: Rules, made: Passage) -> Bool {
  could_go(heard_by(bulletins, made.enters), water, rules, made)
}

// The passages are in order, a headway apart at both ends. An opposing ship doesn't enter until a
// headway after the other has left.
pub spec fn are_apart(passages: [Passage], rules: Rules) -> Bool {
  every j, later in passages {
    every earlier in passages[..j] {
      clear_at = earlier.enters + earlier.ship.minutes + rules.headway
      earlier.enters + rules.headway <= later.enters
        and clear_at <= later.enters + later.ship.minutes
        and (earlier.ship.from == later.ship.from or clear_at <= later.enters)
    }
  }
}

// Each pilot starts where the log says, and only ever sets off while on duty.
pub spec fn keep_their_shifts(log: Logbook, pilots: [Pilot]) -> Bool {
  pilots.size == log.pilots.size and every id, pilot in pilots {
    pilot.first_end == log.pilots[id].end
      and every trip in pilot.trips { is_on_duty(heard_by(log.bulletins, trip.starts), id) }
  }
}

pub spec fn could_be_staffed(passages: [Passage], rules: Rules) -> Bool {
  every earlier in passages {
    every later in passages {
      if earlier.pilot == later.pilot and earlier.enters < later.enters {
        gets_back(passages, rules, earlier, later)
      }
    }
  }
}

// A pilot isn't aboard both ships at once. If they start at the same end, the pilot has either had
// time for the launch, or has brought another ship back in between.
pub spec fn gets_back(passages: [Passage], rules: Rules, earlier: Passage, later: Passage) -> Bool {
  landed = earlier.enters + earlier.ship.minutes
  if earlier.ship.from != later.ship.from { return landed <= later.enters }
  landed + rules.launch <= later.enters or any back in passages {
    back.pilot == later.pilot
      and back.ship.from != later.ship.from
      and landed <= back.enters
      and back.enters + back.ship.minutes <= later.enters
  }
}

// A turn is a ship's time to enter, whoever its pilot is.
pub spec fn holds_turn(plan: [Passage], turn: Passage) -> Bool {
  any held in plan { held.ship == turn.ship and held.enters == turn.enters }
}

pub spec fn is_accounted_for(plan: [Passage], lost_turns: [Withdrawal], turn: Passage) -> Bool {
  holds_turn(plan, turn) or any lost in lost_turns {
    lost.turn.ship == turn.ship and lost.turn.enters == turn.enters
  }
}

// The log bears out the reason that a turn was lost. A ship only loses its pilot if that pilot is
// off duty, or was to take an earlier ship that's been held back in the same minute.
pub spec fn was_unsafe(
  bulletins: [Bulletin],
  water: Water,
  rules: Rules,
  lost_turns: [Withdrawal],
  lost: Withdrawal,
) -> Bool {
  heard = heard_by(bulletins, lost.at)
  Passage { ship, enters, pilot } = lost.turn
  match lost.reason {
    :not_ready => not is_ready(heard, ship, enters)
    :too_shallow => not floats(heard, water, rules, ship, enters)
    :closed => is_barred(heard, ship, enters)
    :no_pilot => not is_on_duty(heard, pilot) or any other in lost_turns { strands(other, lost) }
  }
}

// Nothing is left to hold up a ship at this minute: the log has ended, the channel is empty, and a
// launch has had time to finish one crossing and make another.
pub spec fn is_quiet(
  bulletins: [Bulletin],
  passages: [Passage],
  rules: Rules,
  minute: Int,
) -> Bool {
  settled = minute - max(2 * rules.launch, rules.headway)
  (every bulletin in bulletins { bulletin.at <= settled })
    and every made in passages { made.enters + made.ship.minutes <= settled }
}
