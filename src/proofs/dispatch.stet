// The lemmas that dispatch.stet's claims need.
part of dispatch

proof fn counts_after_filter(ships: [Ship], keep: fn(Ship) -> Bool) {
  claim every ship: Ship {
    ships.filter(keep).count_of(ship) == if keep(ship) { ships.count_of(ship) } else { 0 }
  }
}

proof fn counts_among_turns(turns: [Passage], keep: fn(Passage) -> Bool) {
  claim every ship: Ship { times_in(turns.filter(keep), ship) <= times_in(turns, ship) }
}

proof fn counts_of_withdrawn(withdrawn: [Withdrawal]) {
  claim every ship: Ship {
    withdrawn.map(lost => lost.turn.ship).count_of(ship)
        == withdrawn.count(lost => lost.turn.ship == ship)
      and times_in(withdrawn.map(lost => lost.turn), ship)
        == withdrawn.count(lost => lost.turn.ship == ship)
  }
}

proof fn news_grows(heard: [Bulletin], next: Bulletin) {
  claim news_in(heard + [next]) == news_in(heard) + next.news
  claim arrivals(news_in(heard) + next.news) == arrivals(news_in(heard)) + arrivals(next.news)
}

proof fn announced_once_so_far(log: Logbook, at: Int) {
  require log.is_consistent() and 0 <= at < log.bulletins.size
  claim every ship: Ship {
    arrivals(news_in(log.bulletins[..at]) + log.bulletins[at].news).count_of(ship) <= 1
  }

  so_far = news_in(log.bulletins[..at]) + log.bulletins[at].news
  rest = news_in(log.bulletins[at + 1..])
  prove log.bulletins == log.bulletins[..at] + [log.bulletins[at]] + log.bulletins[at + 1..]
  prove every ship: Ship { arrivals(so_far + rest).count_of(ship) <= 1 }
}

proof fn latest_of_both(earlier: [News], later: [News]) {
  claim latest_surge(earlier + later) == (latest_surge(later) else latest_surge(earlier))
  claim every id: Size {
    latest_ready(earlier + later, id) == (latest_ready(later, id) else latest_ready(earlier, id))
      and latest_duty(earlier + later, id) == (latest_duty(later, id) else latest_duty(earlier, id))
  }

  claim every closure: Closure {
    latest_standing(earlier + later, closure)
      == (latest_standing(later, closure) else latest_standing(earlier, closure))
  }

  if not later.is_empty() { latest_of_both(earlier, later[..later.size - 1]) }
}

proof fn all_is_heard(heard: [Bulletin]) {
  claim every minute: Int {
    if heard.all(bulletin => bulletin.at <= minute) { heard_by(heard, minute) == news_in(heard) }
  }
}

proof fn past_is_settled(heard: [Bulletin], next: Bulletin) {
  claim every minute: Int {
    if minute < next.at { heard_by(heard + [next], minute) == heard_by(heard, minute) }
  }
}

proof fn trips_are_in_order(pilot: Pilot, first: Int, second: Int) {
  require every trip in pilot.trips { trip.starts < trip.ends }
  require 0 <= first < second < pilot.trips.size
  claim pilot.trips[first].ends <= pilot.trips[second].starts
  decreases second

  if first < second - 1 { trips_are_in_order(pilot, first, second - 1) }
}

proof fn pilot_gets_back(passages: [Passage], pilots: [Pilot], rules: Rules) {
  require are_piloted(passages, pilots, rules.launch)
  claim could_be_staffed(passages, rules)

  prove every earlier in passages {
    every later in passages {
      if earlier.pilot == later.pilot and earlier.enters < later.enters {
        gets_back(passages, rules, earlier, later)
      }
    }
  } by {
    pilot = pilots[later.pilot]
    first = pilot.trips.find(Trip.aboard(earlier)) else 0
    second = pilot.trips.find(Trip.aboard(later)) else 0
    if second < first { trips_are_in_order(pilot, second, first) }
    trips_are_in_order(pilot, first, second)
    if first + 1 < second { trips_are_in_order(pilot, first + 1, second) }
  }
}

proof fn log_explains(
  first: Conditions,
  known: Conditions,
  heard: [Bulletin],
  withdrawn: [Withdrawal],
  lost: Withdrawal,
) {
  require first.ready.is_empty() and known.is_updated(first, heard_by(heard, lost.at), lost.at)
  require first.closures.is_empty() and lost.at <= lost.turn.enters
  require is_explained(known, withdrawn, lost) and first.pilots.all(pilot => not pilot.is_on_duty)
  require lost.turn.pilot < known.pilots.size
  claim was_unsafe(heard, first.water, first.rules, withdrawn, lost)
}

proof fn only_a_pilot_is_found(channel: Channel, withdrawn: [Withdrawal], lost: Withdrawal) {
  require is_explained(channel.conditions, withdrawn, lost)
  claim lost.reason == :no_pilot or not has_turn(channel.cleared, lost.turn)
}

// A reason stays true in any list that has all the ships that were held back.
proof fn reasons_carry_over(
  heard: [Bulletin],
  first: Conditions,
  from: [Withdrawal],
  to: [Withdrawal],
) {
  require every lost in from { was_unsafe(heard, first.water, first.rules, from, lost) }
  require every lost in from { lost.reason == :no_pilot or to.has(lost) }
  claim every lost in from { was_unsafe(heard, first.water, first.rules, to, lost) }
}

proof fn can_be_cleared(dispatcher: Dispatcher, turn: Passage) {
  require dispatcher.is_overdue(turn)
  require dispatcher.channel.now + 2 * dispatcher.first_known.rules.launch <= turn.enters
    or not dispatcher.channel.cleared.is_empty()
  claim dispatcher.channel.can_clear(turn)

  channel = dispatcher.channel
  if channel.cleared.first() is some(first) { prove (channel.sailed + channel.cleared).has(first) }
  clears_when_quiet(channel, turn)
}
