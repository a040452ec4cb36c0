// The rules in NOTES.md, in terms of the log alone. The claims on dispatch.replay use these, which
// call none of the scheduler's code, and don't go by what it has recorded.
import ./heard { latest_duty, latest_ready, latest_surge, news_in }
import ./traffic { Bulletin, News, Passage, PilotId, Rules, Ship }
import ./water { Water }

pub spec fn heard_by(bulletins: [Bulletin], minute: Int) -> [News] {
  news_in(bulletins.filter(bulletin => bulletin.at <= minute))
}

pub spec fn is_ready(heard: [News], ship: Ship, enters: Int) -> Bool {
  latest_ready(heard, ship.id) is some(ready) and ready <= enters
}

// `water` is as it was before any news.
pub spec fn floats(heard: [News], water: Water, rules: Rules, ship: Ship, enters: Int) -> Bool {
  surge = latest_surge(heard) else water.surge
  every minute in enters..=enters + ship.minutes {
    water.depths.get(minute - water.start) is some(depth)
      and depth + surge - ship.draft >= rules.under_keel
  }
}

pub spec fn is_on_duty(heard: [News], pilot: PilotId) -> Bool { latest_duty(heard, pilot) == true }

// By all that had been heard when it entered, the ship was ready and had its water.
pub spec fn was_fit(bulletins: [Bulletin], water: Water, rules: Rules, made: Passage) -> Bool {
  heard = heard_by(bulletins, made.enters)
  is_ready(heard, made.ship, made.enters) and floats(heard, water, rules, made.ship, made.enters)
}

// The passages are in order, a headway apart at both ends. An opposing ship doesn't enter until a
// headway after the other has left.
pub spec fn are_apart(passages: [Passage], rules: Rules) -> Bool {
  every j, later in passages {
    every earlier in passages[..j] {
      clear_at = earlier.enters + earlier.ship.minutes + rules.headway
      earlier.enters + rules.headway <= later.enters
        and clear_at <= later.enters + later.ship.minutes
        and (earlier.ship.from == later.ship.from or clear_at <= later.enters)
    }
  }
}
