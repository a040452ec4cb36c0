// Where a pilot is. A pilot changes ends only by taking a ship through, or by the launch.
import ./traffic { End, Passage, ShipId }
import ./units { Minute, Span }

// A crossing to the other end, which is by launch if it has no ship.
pub data Trip { from: End, starts: Int, ends: Int, ship: ShipId? }

pub fn Trip.aboard(passage: Passage) -> Trip {
  // The claims about pilots' trips use this, so they'd share a slip in it.
  claim result.from == passage.ship.from and result.ship == passage.ship.id
  claim result.starts == passage.enters and result.ends == passage.enters + passage.ship.minutes

  Trip {
    from: passage.ship.from,
    starts: passage.enters,
    ends: passage.leaves(),
    ship: passage.ship.id,
  }
}

pub spec fn Trip.is_launch(self, launch: Span) -> Bool {
  @ship is none and @ends == @starts + launch
}

pub data Position { end: End, free_at: Int }

pub fn Position.after(passage: Passage) -> Position {
  Position { end: passage.ship.from.other(), free_at: passage.leaves() }
}

pub fn Position.can_meet(self, passage: Passage, launch: Span) -> Bool {
  @free_at <= if @end == passage.ship.from { passage.enters } else { passage.enters - launch }
}

pub type Pilot {
  pub readonly first_end: End,
  pub readonly trips: List<Trip> = [],
  pub readonly position: Position,
  pub is_on_duty: Bool = false,
}
  // No pilot is in two places at once: each trip starts where the one before ended, and after it.
  claim if @trips.first() is some(first) { first.from == @first_end }
  claim every i in 1..@trips.size {
    @trips[i].from != @trips[i - 1].from and @trips[i - 1].ends <= @trips[i].starts
  }
  claim match @trips.last() {
    some(last) => @position.end != last.from and last.ends <= @position.free_at
    none => @position.end == @first_end
  }

pub fn Pilot.new(end: End) -> Pilot {
  Pilot { first_end: end, position: Position { end, free_at: 0 } }
}

// The launch leaves as late as it can, so that the pilot stays free for a ship at this end.
fn Pilot.cross_for(edit self, passage: Passage, launch: Span) {
  proved require @position.end != passage.ship.from and @position.can_meet(passage, launch)

  @trips.push(Trip {
    from: @position.end,
    starts: passage.enters - launch,
    ends: passage.enters,
    ship: none,
  })

  @position = Position { end: passage.ship.from, free_at: passage.enters }
}

pub fn Pilot.take_through(edit self, passage: Passage, launch: Span) {
  proved require @is_on_duty and @position.can_meet(passage, launch)
  claim @position == Position.after(passage) and @is_on_duty
  claim @trips.has(Trip.aboard(passage)) and every trip in old @trips { @trips.has(trip) }
  claim every trip in @trips {
    (old @trips).has(trip)
      or (old @position.free_at <= trip.starts <= passage.enters
        and (trip == Trip.aboard(passage) or trip.is_launch(launch)))
  }

  if @position.end != passage.ship.from { @cross_for(passage, launch) }
  @trips.push(Trip.aboard(passage))
  @position = Position.after(passage)
}

// Lets time pass, and sets off for the `next` job if that can't be left any longer.
pub fn Pilot.wait(edit self, until: Minute, next: Passage?, launch: Span) {
  proved require if next is some(job) { until <= job.enters and @position.can_meet(job, launch) }
  claim if next is some(job) { @position.can_meet(job, launch) }
  claim @position.free_at <= until + launch or @position.free_at == old @position.free_at
  claim until <= @position.free_at and @is_on_duty == old @is_on_duty
  claim every trip in old @trips { @trips.has(trip) }
  claim every trip in @trips {
    (old @trips).has(trip)
      or (next is not none
        and old @position.free_at <= trip.starts < until
        and trip.is_launch(launch))
  }

  if next is some(job) and @position.end != job.ship.from and job.enters - launch < until {
    @cross_for(job, launch)
  } else {
    @position.free_at = max(@position.free_at, until)
  }
}
