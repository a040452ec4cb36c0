// What's known of the ships, water, pilots and closures, and whether a passage is safe by it.
import ./heard { latest_duty, latest_ready, latest_standing, latest_surge }
import ./pilots { Pilot, Position }
import ./traffic { Closure, News, Passage, PilotId, Rules, Ship, ShipId }
import ./units { Minute }
import ./water { Water }

pub data Conditions {
  rules: Rules,
  water: Water,
  pilots: List<Pilot>,
  ready: Map<ShipId, Minute> = Map(),
  priority: Set<ShipId> = Set(),
  closures: List<Closure> = [],
}

pub table Obstacle | text: Str {
  not_ready        | "the ship was delayed"
  too_shallow      | "the water was too low"
  closed           | "the channel was closed"
  no_pilot         | "no pilot could be there"
}

// Whether this has the latest word of the news on everything, and is otherwise what was known
// `before`. It leaves out where the pilots have got to, and the closures that are over by `now`.
pub spec fn Conditions.is_updated(self, before: Conditions, news: [News], now: Int) -> Bool {
  @rules == before.rules
    and @water.start == before.water.start
    and @water.depths == before.water.depths
    and @water.surge == (latest_surge(news) else before.water.surge)
    and (every id: ShipId {
      @ready.get(id) == (latest_ready(news, id) else before.ready.get(id))
    })
    and (every id: ShipId {
      @priority.has(id) == (news.has(:priority(id)) or before.priority.has(id))
    })
    and (every closure: Closure {
      closure.is_over(now)
        or @closures.has(closure)
          == (latest_standing(news, closure) else before.closures.has(closure))
    })
    and @pilots.size == before.pilots.size
    and every id, pilot in @pilots {
      pilot.first_end == before.pilots[id].first_end
        and pilot.is_on_duty == (latest_duty(news, id) else before.pilots[id].is_on_duty)
    }
}

pub spec fn Conditions.have_same_trips(self, before: Conditions) -> Bool {
  @pilots.size == before.pilots.size and every id, pilot in @pilots {
    pilot.trips == before.pilots[id].trips and pilot.position == before.pilots[id].position
  }
}

pub fn Conditions.learn(edit self, news: News) {
  claim @is_updated(old self, [news], now: 0) and @have_same_trips(old self)

  match news {
    :arrival(ship, ready) => @ready[ship.id] = ready
    :delay(ship, ready) => @ready[ship] = ready
    :priority(ship) => @priority.add(ship)
    :duty(pilot, is_on) => @pilots[pilot].is_on_duty = is_on
    :surge(height) => @water.surge = height
    :close(closure) => @closures.push(closure)
    :open(id) => @closures.retain(closure => closure.id != id)
  }
}

pub fn Conditions.is_ready(self, ship: Ship, enters: Minute) -> Bool {
  @ready.get(ship.id) is some(ready) and ready <= enters
}

pub fn Conditions.has_priority(self, ship: Ship) -> Bool { @priority.has(ship.id) }

pub fn Conditions.has_water(self, ship: Ship, enters: Minute) -> Bool {
  @water.is_deep(ship.draft + @rules.under_keel, enters, enters + ship.minutes)
}

pub fn Conditions.is_barred(self, ship: Ship, enters: Minute) -> Bool {
  @closures.any(closure => closure.bars(ship, enters))
}

// Where a pilot will be once the passages that are `ahead` have been made.
pub fn Conditions.position(self, pilot: PilotId, ahead: [Passage]) -> Position {
  require pilot < @pilots.size

  match ahead.last_where(job => job.pilot == pilot) {
    some(job) => Position.after(job)
    none => @pilots[pilot].position
  }
}

pub fn Conditions.has_pilot(self, passage: Passage, ahead: [Passage]) -> Bool {
  passage.pilot < @pilots.size
    and @pilots[passage.pilot].is_on_duty
    and @position(passage.pilot, ahead).can_meet(passage, @rules.launch)
}

// Why a passage would be unsafe after those that are `ahead` of it, or none if it's safe.
pub fn Conditions.obstacle(self, passage: Passage, ahead: [Passage]) -> Obstacle? {
  claim (result is none)
    == (@is_ready(passage.ship, passage.enters)
      and stays_afloat(self, passage)
      and not @is_barred(passage.ship, passage.enters)
      and is_met(self, passage, ahead))

  if not @is_ready(passage.ship, passage.enters) { return :not_ready }
  if not @has_water(passage.ship, passage.enters) { return :too_shallow }
  if @is_barred(passage.ship, passage.enters) { return :closed }
  if not @has_pilot(passage, ahead) { return :no_pilot }
  none
}

pub fn Conditions.allow(self, plan: [Passage]) -> Bool {
  every i in 0..plan.size { @obstacle(plan[i], plan[..i]) is none }
}

// These two say what "safe" means from the ship's side, without the code's helpers.
spec fn stays_afloat(known: Conditions, passage: Passage) -> Bool {
  every minute in passage.enters..=passage.enters + passage.ship.minutes {
    known.water.depths.get(minute - known.water.start) is some(depth)
      and depth + known.water.surge - passage.ship.draft >= known.rules.under_keel
  }
}

spec fn is_met(known: Conditions, passage: Passage, ahead: [Passage]) -> Bool {
  pilot = known.pilots.get(passage.pilot) else return false
  (is_across, free_at) = match ahead.last_where(job => job.pilot == passage.pilot) {
    some(job) => (job.ship.from == passage.ship.from, job.enters + job.ship.minutes)
    none => (pilot.position.end != passage.ship.from, pilot.position.free_at)
  }

  pilot.is_on_duty and free_at + (if is_across { known.rules.launch } else { 0 }) <= passage.enters
}
