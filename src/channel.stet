// The ships that have entered the channel, and those that are cleared to. The safety rules are
// claims on Channel, so they hold whatever the code that forms convoys asks for.
import ./conditions { Conditions, Obstacle }
import ./pilots { Pilot, Trip }
import ./traffic { End, News, Passage, Rules, Ship, has_turn, times_in }
import ./units { Minute, Span }
import ./water { Water }

pub type Channel {
  pub readonly now: Minute = 0,
  pub readonly conditions: Conditions,
  pub readonly sailed: List<Passage> = [],
  pub readonly cleared: List<Passage> = [],
}
  claim in_order(@sailed, @conditions.rules.headway)
    and in_order(@cleared, @conditions.rules.headway)
  claim every gone in @sailed {
    every next in @cleared { follows(gone, next, @conditions.rules.headway) }
  }
  // Every cleared ship will be ready, isn't barred, and will have its water and its pilot.
  claim @conditions.allow(@cleared)
  claim every passage in @cleared { @now <= passage.enters }
  // No plan counts on a launch that should already have left.
  claim every pilot in @conditions.pilots { @now <= pilot.position.free_at }
  // Nor is a pilot kept busy by anything but a ship, or a launch that has already left.
  claim every pilot in @conditions.pilots {
    is_free_by(pilot, @sailed, @now + @conditions.rules.launch)
  }
  claim are_piloted(@sailed, @conditions.pilots, @conditions.rules.launch)

spec fn is_free_by(pilot: Pilot, sailed: [Passage], minute: Int) -> Bool {
  pilot.position.free_at <= minute or any made in sailed { pilot.position.free_at == made.leaves() }
}

// Every ship had its pilot aboard, and a pilot's only other trips are by launch, at its real speed.
pub spec fn are_piloted(passages: [Passage], pilots: [Pilot], launch: Span) -> Bool {
  (every passage in passages {
    passage.pilot < pilots.size and pilots[passage.pilot].trips.has(Trip.aboard(passage))
  })
    and every id, pilot in pilots {
      every trip in pilot.trips {
        trip.is_launch(launch)
          or any passage in passages { passage.pilot == id and trip == Trip.aboard(passage) }
      }
    }
}

// Opposing ships are never in the channel together, whether they've sailed or are only cleared.
pub proof fn opposing_ships_never_meet(channel: Channel, a: Passage, b: Passage, minute: Int) {
  require channel.sailed.has(a) or channel.cleared.has(a)
  require channel.sailed.has(b) or channel.cleared.has(b)
  claim if a.enters <= minute <= a.enters + a.ship.minutes
      and b.enters <= minute <= b.enters + b.ship.minutes {
    a.ship.from == b.ship.from
  }
}

// In a convoy, the gap has to hold at both ends, so that no ship catches up with a slower one.
fn follows(ahead: Passage, behind: Passage, headway: Span) -> Bool {
  if ahead.ship.from == behind.ship.from {
    ahead.enters + headway <= behind.enters and ahead.leaves() + headway <= behind.leaves()
  } else {
    ahead.leaves() + headway <= behind.enters
  }
}

pub fn keep_apart(a: Passage, b: Passage, headway: Span) -> Bool {
  follows(a, b, headway) or follows(b, a, headway)
}

spec fn in_order(passages: [Passage], headway: Span) -> Bool {
  every j in 0..passages.size {
    every i in 0..j { follows(passages[i], passages[j], headway) }
  }
}

// The pilots start at these ends, off duty.
pub fn Channel.new(rules: Rules, take water: Water, pilots_at: [End]) -> Channel {
  Channel { conditions: Conditions { rules, water, pilots: pilots_at.map(end => Pilot(end)) } }
}

// Whether a passage keeps its distance from every ship that has sailed or is cleared.
fn Channel.has_room(self, passage: Passage) -> Bool {
  headway = @conditions.rules.headway
  if @sailed.last() is some(last) and not follows(last, passage, headway) { return false }
  @cleared.all(other => keep_apart(other, passage, headway))
}

fn Channel.place_in_line(self, enters: Minute) -> Size {
  @cleared.find_where(other => other.enters >= enters) else @cleared.size
}

// A passage mustn't take a pilot away from a later one, so the whole plan is checked with it in.
pub fn Channel.can_clear(self, passage: Passage) -> Bool {
  place = @place_in_line(passage.enters)
  @now <= passage.enters
    and @has_room(passage)
    and @conditions.allow(@cleared[..place] + [passage] + @cleared[place..])
}

// No two turns share a minute, so adding one can't overfill a list.
pub proof fn has_few_turns(channel: Channel) {
  claim channel.cleared.size <= 1 << 33

  prove every i in 0..channel.cleared.size { i <= channel.cleared[i].enters }
}

// The channel doesn't just refuse: a ship that's fit to go can be cleared behind all the others.
pub proof fn clears_when_quiet(channel: Channel, passage: Passage) {
  require channel.conditions.is_ready(passage.ship, passage.enters)
  require channel.conditions.has_water(passage.ship, passage.enters)
  require not channel.conditions.is_barred(passage.ship, passage.enters)
  require channel.conditions.pilots.get(passage.pilot)?.is_on_duty == true
  require channel.now + 2 * channel.conditions.rules.launch <= passage.enters
  require every other in channel.sailed + channel.cleared {
    other.leaves() + max(channel.conditions.rules.launch, channel.conditions.rules.headway)
      <= passage.enters
  }

  claim channel.can_clear(passage)
}

// Whether the ship could enter at this minute, if it had a pilot.
pub fn Channel.is_open(self, ship: Ship, enters: Minute) -> Bool {
  @has_room(Passage.unstaffed(ship, enters))
    and @conditions.is_ready(ship, enters)
    and @conditions.has_water(ship, enters)
    and not @conditions.is_barred(ship, enters)
}

// A passage for this ship at this minute, if there is one. A pilot who needs no launch is
// preferred.
pub fn Channel.offer(self, ship: Ship, enters: Minute) -> Passage? {
  claim match result {
    some(passage) => passage.ship == ship and passage.enters == enters and @can_clear(passage)
    none => every pilot in 0..@conditions.pilots.size {
      not @can_clear(Passage { ship, enters, pilot })
    }
  }

  if not @is_open(ship, enters) { return none }

  ahead = @cleared[..@place_in_line(enters)]
  List
    .filled_by(@conditions.pilots.size, pilot => Passage { ship, enters, pilot })
    .filter(passage => @conditions.has_pilot(passage, ahead) and @can_clear(passage))
    .min_by(passage => {
      position = @conditions.position(passage.pilot, ahead)
      (position.end != ship.from, position.free_at)
    })
}

pub fn Channel.clear(edit self, passage: Passage) {
  proved require @can_clear(passage)

  // Clearing one ship never costs another its turn.
  claim @cleared.has(passage) and every turn in old @cleared { @cleared.has(turn) }
  claim every ship: Ship {
    times_in(@cleared, ship) == times_in(old @cleared, ship) + Int(ship == passage.ship)
  }

  claim @sailed == old @sailed

  place = @place_in_line(passage.enters)
  @cleared = @cleared[..place] + [passage] + @cleared[place..]
}

// Switches to a plan that keeps every cleared turn, though it may add others and change pilots.
pub fn Channel.restaff(edit self, take plan: List<Passage>) {
  require @cleared.all(turn => has_turn(plan, turn))
  require @conditions.allow(plan) and plan.all(turn => @now <= turn.enters)
  require if @sailed.last() is some(last) {
    plan.all(turn => follows(last, turn, @conditions.rules.headway))
  }

  require every j in 0..plan.size {
    every i in 0..j { follows(plan[i], plan[j], @conditions.rules.headway) }
  }

  claim every turn in old @cleared { has_turn(@cleared, turn) }
  claim @sailed == old @sailed

  @cleared = plan
}

// The pilots have only added trips, while on duty, that start from `first` and before `until`.
pub spec fn have_worked(before: [Pilot], after: [Pilot], first: Int, until: Int) -> Bool {
  after.size == before.size and every id, pilot in after {
    (every trip in before[id].trips { pilot.trips.has(trip) }) and every trip in pilot.trips {
      before[id].trips.has(trip) or (before[id].is_on_duty and first <= trip.starts < until)
    }
  }
}

fn Channel.send_first(edit self) {
  require not @cleared.is_empty()
  claim @sailed == old @sailed + [(old @cleared)[0]] and @cleared == (old @cleared)[1..]
  claim @now == old @now and @conditions.is_updated(old @conditions, [], @now)
  claim have_worked(old @conditions.pilots, @conditions.pilots, @now, (old @cleared)[0].enters + 1)

  passage = @cleared.remove(0)
  @conditions.pilots[passage.pilot].take_through(passage, @conditions.rules.launch)
  @sailed.push(passage)
}

// Sends in each ship whose turn comes before `until`.
pub fn Channel.advance(edit self, until: Minute) {
  require @now <= until

  // Only cleared ships sail, just as they were cleared, and waiting costs no ship its turn.
  claim @sailed + @cleared == old @sailed + old @cleared
  claim (old @sailed).is_prefix_of(@sailed)
  claim every made in @sailed[old @sailed.size..] {
    old @now <= made.enters < until and (old @cleared).has(made)
  }

  claim @now == until
  claim @conditions.is_updated(old @conditions, [], @now)
  claim have_worked(old @conditions.pilots, @conditions.pilots, old @now, until)

  while @cleared.first() is some(first) and first.enters < until {
    invariant @conditions.is_updated(old @conditions, [], @now)
    invariant have_worked(old @conditions.pilots, @conditions.pilots, @now, until)
    invariant @sailed + @cleared == old @sailed + old @cleared
    invariant (old @sailed).is_prefix_of(@sailed)
    invariant every made in @sailed[old @sailed.size..] { made.enters < until }

    @send_first()
  }

  for id in 0..@conditions.pilots.size {
    invariant @conditions.is_updated(old @conditions, [], @now)
    invariant have_worked(old @conditions.pilots, @conditions.pilots, @now, until)
    invariant every pilot in @conditions.pilots {
      is_free_by(pilot, @sailed, until + @conditions.rules.launch)
    }

    next = @cleared.first_where(job => job.pilot == id)
    @conditions.pilots[id].wait(until, next, @conditions.rules.launch)
  }

  // Every offer looks through the closures, so a long log's old ones mustn't pile up.
  @conditions.closures.retain(closure => not closure.is_over(until))
  @now = until
}

pub data Withdrawal { at: Minute, turn: Passage, reason: Obstacle }

// Whether a ship that's held back was the one to bring the pilot for another.
pub spec fn strands(held: Withdrawal, other: Withdrawal) -> Bool {
  held.at == other.at
    and held.reason != :no_pilot
    and held.turn.pilot == other.turn.pilot
    and held.turn.enters < other.turn.enters
}

// The reason is true by what's known, or follows from another of the withdrawals.
pub spec fn is_explained(known: Conditions, withdrawn: [Withdrawal], lost: Withdrawal) -> Bool {
  Passage { ship, enters, pilot } = lost.turn
  match lost.reason {
    :not_ready => not known.is_ready(ship, enters)
    :too_shallow => not known.has_water(ship, enters)
    :closed => known.is_barred(ship, enters)
    :no_pilot => known.pilots.get(pilot)?.is_on_duty != true
      or any held in withdrawn { strands(held, lost) }
  }
}

// Takes in the news, and withdraws the turns that it makes unsafe.
pub fn Channel.hear(edit self, news: [News]) -> List<Withdrawal> {
  // A cleared ship keeps its turn unless it's unsafe behind the ships that kept theirs.
  claim every turn in old @cleared {
    match @conditions.obstacle(turn, ahead_of(@cleared, turn.enters)) {
      none => @cleared.has(turn)
      some(reason) => result.has(Withdrawal { at: @now, turn, reason })
    }
  }

  claim every lost in result {
    lost.at == @now and (old @cleared).has(lost.turn) and is_explained(@conditions, result, lost)
  }

  // News that endangers nobody changes nothing.
  claim if @conditions.allow(old @cleared) { @cleared == old @cleared and result.is_empty() }
  claim @sailed == old @sailed
  claim @conditions.is_updated(old @conditions, news, @now)
  claim @conditions.have_same_trips(old @conditions)
  claim every ship: Ship {
    times_in(@cleared, ship) + result.count(lost => lost.turn.ship == ship)
      == times_in(old @cleared, ship)
  }

  for at, item in news {
    invariant @conditions.is_updated(old @conditions, news[..at], @now)
    invariant @conditions.have_same_trips(old @conditions)

    @conditions.learn(item)
  }

  var kept = List<Passage>(), withdrawn = List<Withdrawal>()
  for at, turn in @cleared {
    invariant every ship: Ship {
      times_in(kept, ship) + withdrawn.count(lost => lost.turn.ship == ship)
        == times_in(@cleared[..at], ship)
    }

    invariant every lost in withdrawn {
      lost.at == @now
        and @cleared[..at].has(lost.turn)
        and is_explained(@conditions, withdrawn, lost)
    }

    invariant every id in 0..@conditions.pilots.size {
      kept.last_where(job => job.pilot == id) == @cleared[..at].last_where(job => job.pilot == id)
        or not @conditions.pilots[id].is_on_duty
        or any held in withdrawn { held.turn.pilot == id and held.reason != :no_pilot }
    }

    invariant every later in @cleared[at..] {
      every other in kept { other.enters < later.enters }
    }

    invariant every done in @cleared[..at] {
      match @conditions.obstacle(done, ahead_of(kept, done.enters)) {
        none => kept.has(done)
        some(reason) => withdrawn.has(Withdrawal { at: @now, turn: done, reason })
      }
    }

    prove ahead_of(kept, turn.enters) == kept
    prove every done in @cleared[..=at] {
      ahead_of(kept + [turn], done.enters) == ahead_of(kept, done.enters)
    }

    prove every held in withdrawn { held.turn.enters < turn.enters }
    prove (old @conditions).has_pilot(turn, @cleared[..at])
    prove if @conditions.obstacle(turn, kept) is some(reason) {
      is_explained(@conditions, withdrawn, Withdrawal { at: @now, turn, reason })
    }

    match @conditions.obstacle(turn, kept) {
      none => kept.push(turn)
      some(reason) => withdrawn.push(Withdrawal { at: @now, turn, reason })
    }
  }

  @cleared = kept
  withdrawn
}

spec fn ahead_of(plan: [Passage], enters: Minute) -> [Passage] {
  plan.filter(other => other.enters < enters)
}
