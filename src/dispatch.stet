// The replacement for the old queue. It hears the log a minute at a time, and never looks ahead.
import ./channel { Channel, Withdrawal }
import ./convoys
import ./crew
import ./pilots { Pilot }
import ./scenario { Scenario }
import ./traffic { News, Passage, Ship, has_turn }
import ./units { Minute }
import ./water { Water }

pub data Replay { passages: List<Passage>, pilots: List<Pilot>, lost_turns: List<Withdrawal> }

type Dispatcher {
  channel: Channel,
  waiting: List<Ship> = [],  // The ships that aren't cleared, in the order that they're ready.
  lost_turns: List<Withdrawal> = [],
}

fn Dispatcher.new(scenario: Scenario, water: Water) -> Dispatcher {
  Dispatcher {
    channel: Channel(scenario.rules, water, scenario.log.pilots.map(pilot => pilot.end)),
  }
}

// With less notice than the launch takes, no pilot could ever be sent for.
fn Dispatcher.notice(self) -> Int {
  rules = @channel.conditions.rules
  max(rules.notice, rules.launch)
}

// Clears one ship, or returns false if none could enter within the notice.
fn Dispatcher.clear_next(edit self) -> Bool {
  soonest =
    convoys.first_opening(@channel, @waiting, @channel.now + @notice() + 1) else return false
  chosen = convoys.choose(@channel, @waiting, soonest)
  @channel.clear(chosen)
  @waiting.retain(ship => ship != chosen.ship)
  true
}

// Makes every decision that falls before `until`.
fn Dispatcher.run(edit self, until: Minute) {
  while convoys.first_opening(@channel, @waiting, until + @notice()) is some(opening) {
    @channel.advance(max(@channel.now, opening.enters - @notice()))
    if not @clear_next() { panic("an opening lasts until its notice is due") }
  }

  @channel.advance(until)
}

// Gives back the turns that only lack a pilot, if pilots can be found.
fn Dispatcher.restore(edit self, withdrawn: [Passage]) {
  while @plan_with_more(withdrawn) is some(plan) {
    @waiting.retain(ship => not plan.any(turn => turn.ship == ship))

    // allow(slow-guard): the matching isn't proved, so each plan that it makes is checked.
    @channel.restaff(plan)
  }
}

// A plan that restores the earliest of these turns that it can. Several in a row may fit where one
// alone doesn't, as when the second brings a pilot back for a later job.
fn Dispatcher.plan_with_more(self, withdrawn: [Passage]) -> List<Passage>? {
  turns =
    withdrawn.filter(turn => @waiting.has(turn.ship) and @channel.is_open(turn.ship, turn.enters))
  for first in 0..turns.size {
    for last in first..turns.size {
      if crew.staff(@channel.conditions, @channel.cleared, turns[first..=last]) is some(plan) {
        return plan
      }
    }
  }

  none
}

fn Dispatcher.hear(edit self, news: [News]) {
  withdrawn = @channel.hear(news)
  for item in news {
    if item is :arrival(ship, _) { @waiting.push(ship) }
  }

  for withdrawal in withdrawn { @waiting.push(withdrawal.turn.ship) }
  @waiting.sort_by(ship => (@channel.conditions.ready[ship.id], ship.id))

  // A ship that's rescheduled may yet bring a pilot over in time, so try again after each one.
  turns = withdrawn.map(withdrawal => withdrawal.turn)
  @restore(turns)
  while @clear_next() { @restore(turns) }
  @lost_turns.extend(
    withdrawn.filter(withdrawal => not has_turn(@channel.cleared, withdrawal.turn))
  )
}

pub fn replay(scenario: Scenario, water: Water) -> Replay {
  var dispatcher = Dispatcher(scenario, water)
  for bulletin in scenario.log.bulletins {
    dispatcher.run(bulletin.at)
    dispatcher.hear(bulletin.news)
  }

  dispatcher.run(water.end() - 1)
  Replay {
    passages: dispatcher.channel.sailed,
    pilots: dispatcher.channel.conditions.pilots,
    lost_turns: dispatcher.lost_turns,
  }
}
