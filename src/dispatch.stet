// The replacement for the old queue. It hears the log a minute at a time, and never looks ahead.
part proofs/dispatch

import ./channel {
  Channel, Withdrawal, are_piloted, clears_when_quiet, has_few_turns, is_explained,
}
import ./conditions { Conditions }
import ./convoys
import ./heard { arrivals, latest_duty, latest_ready, latest_standing, latest_surge, news_in }
import ./logbook { Logbook }
import ./pilots { Pilot, Trip }
import ./rescue
import ./safety {
  are_apart, could_be_staffed, could_go, gets_back, heard_by, holds_turn, is_accounted_for,
  is_on_duty, is_quiet, keep_their_shifts, was_fit, was_unsafe,
}
import ./scenario { Scenario }
import ./traffic { Bulletin, Closure, News, Passage, Rules, Ship, has_turn, times_in }
import ./units { Minute }
import ./water { Water }

pub data Replay {
  passages: List<Passage>,
  waiting: List<Ship>,  // The ships that were left when the tide table ended.
  pilots: List<Pilot>,
  lost_turns: List<Withdrawal>,
  promised: ProofOnly<List<Passage>>,  // The turns that ships held, each time that news came.
}

type Dispatcher {
  channel: Channel,
  waiting: List<Ship> = [],  // The ships that aren't cleared, in the order that they're ready.
  // Those of them that lost a turn to a delay, low water or a closure, the most recent first.
  held_back: List<Ship> = [],
  lost_turns: List<Withdrawal> = [],
  heard: ProofOnly<List<Bulletin>> = proof_only([]),
  first_known: ProofOnly<Conditions>,  // As they were before any news.
}
  claim @first_known.ready.is_empty() and @first_known.pilots.all(pilot => not pilot.is_on_duty)
  claim @first_known.closures.is_empty() and @first_known.priority.is_empty()
  // The channel's record is just what the news so far has said.
  claim @channel.conditions.is_updated(@first_known, news_in(@heard), @channel.now)
  claim every bulletin in @heard { bulletin.at <= @channel.now }
  claim convoys.are_in_ready_order(@channel.conditions, @waiting)
  claim every ship in @held_back { @waiting.has(ship) }
  // What has happened was right by what had been heard at the time, and no later news changes that.
  claim every made in @channel.sailed {
    made.enters < @channel.now and was_fit(@heard, @first_known.water, @first_known.rules, made)
  }
  claim every id, pilot in @channel.conditions.pilots {
    every trip in pilot.trips {
      trip.starts < @channel.now and is_on_duty(heard_by(@heard, trip.starts), id)
    }
  }
  claim every lost in @lost_turns {
    @heard.any(bulletin => bulletin.at == lost.at)
      and was_unsafe(@heard, @first_known.water, @first_known.rules, @lost_turns, lost)
  }
  // A cleared ship sails at its turn, still has it, or is listed as having lost it.
  claim every method {
    (old @lost_turns).is_prefix_of(@lost_turns) and every turn in old @channel.cleared {
      holds_turn(@channel.sailed + @channel.cleared, turn)
        or any lost in @lost_turns[old @lost_turns.size..] { lost.turn == turn }
    }
  }
  // Each ship that has been announced has sailed, is cleared or is waiting, and just once.
  claim every ship: Ship {
    times_in(@channel.sailed + @channel.cleared, ship) + @waiting.count_of(ship)
      == arrivals(news_in(@heard)).count_of(ship)
      <= 1
  }

fn Dispatcher.new(scenario: Scenario, water: Water) -> Dispatcher {
  channel = Channel(scenario.rules, water, scenario.log.pilots.map(pilot => pilot.end))
  Dispatcher { first_known: proof_only(channel.conditions), channel }
}

// With less notice than the launch takes, no pilot could ever be sent for.
fn Dispatcher.notice(self) -> Int {
  rules = @channel.conditions.rules
  max(rules.notice, rules.launch)
}

// Clears one ship, or returns false if none could enter within the notice.
fn Dispatcher.clear_next(edit self) -> Bool {
  claim identical(@channel.conditions, old @channel.conditions)
  claim every turn in old @channel.cleared { @channel.cleared.has(turn) }
  claim if result { not @channel.cleared.is_empty() }

  soonest =
    convoys.first_opening(@channel, @waiting, @channel.now + @notice() + 1) else return false
  chosen = convoys.final_choice(@channel, @waiting, soonest)
  prove @waiting.count_of(chosen.ship) == 1
  @channel.clear(chosen)
  proof counts_after_filter(@waiting, ship => ship != chosen.ship)
  @waiting.retain(ship => ship != chosen.ship)
  @held_back.retain(ship => ship != chosen.ship)
  true
}

// Every ship that this sends in is fit to go by the log, since the channel's record matches it.
fn Dispatcher.advance(edit self, until: Minute) {
  proof all_is_heard(@heard)
  prove every turn in @channel.cleared {
    was_fit(@heard, @first_known.water, @first_known.rules, turn)
  }

  @channel.advance(until)
}

// The ship is waiting, though nothing would stand in the way of this turn.
spec fn Dispatcher.is_overdue(self, turn: Passage) -> Bool {
  @waiting.has(turn.ship)
    and turn.pilot < @first_known.pilots.size
    and is_quiet(@heard, @channel.sailed + @channel.cleared, @first_known.rules, turn.enters)
    and could_go(news_in(@heard), @first_known.water, @first_known.rules, turn)
}

// Makes every decision that falls before `until`.
fn Dispatcher.run(edit self, until: Minute) {
  claim @channel.now == until
    and every turn in @channel.cleared { turn.leaves() < @first_known.water.end() }

  // A ship is only left waiting if it's too soon to be sure of a pilot.
  claim every turn: Passage {
    if turn.enters <= until and @is_overdue(turn) {
      turn.enters < old @channel.now + 2 * @first_known.rules.launch
    }
  }

  while convoys.first_opening(@channel, @waiting, until + @notice()) is some(opening) {
    invariant every turn in old @channel.cleared { (@channel.sailed + @channel.cleared).has(turn) }

    @advance(max(@channel.now, opening.enters - @notice()))
    if not @clear_next() { panic("an opening lasts until its notice is due") }
  }

  proof has_few_turns(@channel)
  prove every turn: Passage {
    if @is_overdue(turn) and old @channel.now + 2 * @first_known.rules.launch <= turn.enters {
      @channel.can_clear(turn)
    }
  } by {
    can_be_cleared(self, turn)
  }

  @advance(until)
}

// Gives back the turns that only lack a pilot, if pilots can be found.
fn Dispatcher.restore(edit self, withdrawn: [Passage]) {
  proved require every ship: Ship { times_in(withdrawn, ship) <= 1 }
  claim identical(@channel.conditions, old @channel.conditions)
  claim every turn in old @channel.cleared { holds_turn(@channel.cleared, turn) }

  stranded =
    withdrawn.filter(turn => @waiting.has(turn.ship) and @channel.is_open(turn.ship, turn.enters))
  if stranded.is_empty() { return }

  proof counts_among_turns(
    withdrawn,
    turn => @waiting.has(turn.ship) and @channel.is_open(turn.ship, turn.enters),
  )
  prove every ship: Ship {
    if times_in(stranded, ship) > 0 { @waiting.has(ship) }
  }

  prove every ship: Ship { times_in(stranded, ship) <= @waiting.count_of(ship) }
  plan = rescue.save_turns(@channel, stranded, @held_back)
  prove every ship: Ship {
    0 <= times_in(plan, ship) - times_in(@channel.cleared, ship) <= @waiting.count_of(ship)
  }

  prove every ship: Ship {
    plan.any(turn => turn.ship == ship) == (times_in(plan, ship) > 0)
  }

  @waiting.retain(ship => not plan.any(turn => turn.ship == ship))
  @held_back.retain(ship => not plan.any(turn => turn.ship == ship))

  // allow(slow-guard): the matching isn't proved, so each plan that it makes is checked.
  @channel.restaff(plan)
}

fn Dispatcher.hear(edit self, news: [News]) {
  proved require every ship: Ship { arrivals(news_in(@heard) + news).count_of(ship) <= 1 }
  proved require every bulletin in @heard { bulletin.at < @channel.now }
  claim @heard == old @heard + [Bulletin { at: old @channel.now, news }]

  proof latest_of_both(news_in(@heard), news)
  proof past_is_settled(@heard, Bulletin { at: @channel.now, news })
  proof news_grows(@heard, Bulletin { at: @channel.now, news })
  withdrawn = @channel.hear(news)
  proof counts_of_withdrawn(withdrawn)
  @heard = proof_only(@heard + [Bulletin { at: @channel.now, news }])
  proof all_is_heard(@heard)

  // This step makes the proof much quicker.
  prove @channel.conditions.is_updated(@first_known, news_in(@heard), @channel.now)
  prove every lost in withdrawn {
    was_unsafe(@heard, @first_known.water, @first_known.rules, withdrawn, lost)
  } by {
    log_explains(@first_known, @channel.conditions, @heard, withdrawn, lost)
  }

  spec known = @channel.conditions
  for at, item in news {
    invariant @waiting == old @waiting + arrivals(news[..at])

    if item is :arrival(ship, _) { @waiting.push(ship) }
  }

  @waiting.extend(withdrawn.map(withdrawal => withdrawal.turn.ship))
  @waiting.sort_by(ship => (@channel.conditions.ready[ship.id], ship.id))
  @held_back =
    withdrawn.filter(lost => lost.reason != :no_pilot).map(lost => lost.turn.ship) + @held_back

  // Any ship that's cleared may yet bring a pilot over in time, so try again after each one.
  turns = withdrawn.map(withdrawal => withdrawal.turn)
  spec kept = @channel.cleared
  prove every turn in old @channel.cleared {
    kept.has(turn) or any lost in withdrawn { lost.turn == turn }
  }

  @restore(turns)
  while @clear_next() {
    invariant identical(@channel.conditions, known)
    invariant every turn in kept { holds_turn(@channel.cleared, turn) }

    @restore(turns)
  }

  prove every lost in withdrawn {
    lost.reason == :no_pilot or not has_turn(@channel.cleared, lost.turn)
  } by {
    only_a_pilot_is_found(@channel, withdrawn, lost)
  }

  @lost_turns.extend(
    withdrawn.filter(withdrawal => not has_turn(@channel.cleared, withdrawal.turn))
  )
  proof reasons_carry_over(@heard, @first_known, old @lost_turns, @lost_turns)
  proof reasons_carry_over(@heard, @first_known, withdrawn, @lost_turns)
}

pub fn replay(scenario: Scenario, water: Water) -> Replay {
  proved require scenario.log.is_consistent()

  claim are_apart(result.passages, scenario.rules)
  claim every made in result.passages {
    was_fit(scenario.log.bulletins, water, scenario.rules, made)
  }

  // With Pilot's own claims, these put each ship's pilot at its end.
  claim are_piloted(result.passages, result.pilots, scenario.rules.launch)
  claim keep_their_shifts(scenario.log, result.pilots)
  claim could_be_staffed(result.passages, scenario.rules)

  // A cleared ship keeps its turn, or is listed with a reason that the log bears out.
  claim every turn in result.promised { is_accounted_for(result.passages, result.lost_turns, turn) }
  claim every lost in result.lost_turns {
    was_unsafe(scenario.log.bulletins, water, scenario.rules, result.lost_turns, lost)
  }

  // Each ship in the log either sails once or is still waiting, and no other ship does either.
  claim every ship: Ship {
    times_in(result.passages, ship) + result.waiting.count_of(ship)
      == Int(scenario.log.calls.any(call => call.ship == ship))
  }

  // No ship is left waiting that could have gone once all was quiet.
  claim every turn: Passage {
    if result.waiting.has(turn.ship)
        and turn.pilot < scenario.log.pilots.size
        and is_quiet(scenario.log.bulletins, result.passages, scenario.rules, turn.enters) {
      not could_go(news_in(scenario.log.bulletins), water, scenario.rules, turn)
    }
  }

  var dispatcher = Dispatcher(scenario, water)
  spec var promised: [Passage] = []
  for at, bulletin in scenario.log.bulletins {
    invariant dispatcher.heard == scenario.log.bulletins[..at]
    invariant at == 0 or dispatcher.channel.now == scenario.log.bulletins[at - 1].at
    invariant every turn in promised {
      is_accounted_for(
        dispatcher.channel.sailed + dispatcher.channel.cleared,
        dispatcher.lost_turns,
        turn,
      )
    }

    proof announced_once_so_far(scenario.log, at)
    dispatcher.run(bulletin.at)
    spec promised += dispatcher.channel.cleared
    dispatcher.hear(bulletin.news)
  }

  dispatcher.run(water.end() - 1)
  prove dispatcher.channel.cleared.is_empty()
  proof pilot_gets_back(
    dispatcher.channel.sailed, dispatcher.channel.conditions.pilots, scenario.rules,
  )
  prove dispatcher.heard == scenario.log.bulletins
  prove every ship: Ship {
    arrivals(news_in(scenario.log.bulletins)).count_of(ship)
      == Int(scenario.log.calls.any(call => call.ship == ship))
  }

  Replay {
    passages: dispatcher.channel.sailed,
    waiting: dispatcher.waiting,
    pilots: dispatcher.channel.conditions.pilots,
    lost_turns: dispatcher.lost_turns,
    promised: proof_only(promised),
  }
}
