// What both schedulers work with: ships, the port's rules, closures, news and passages.
import ./units { Depth, Height, Minute, Span }

pub table End | heading: Str {
  sea         | "inbound"
  harbor      | "outbound"
}

pub table End.other(self) -> End {
  :sea    => :harbor
  :harbor => :sea
}

// Ships and pilots are numbered in the order that the log first names them.
pub type ShipId = Size
pub type PilotId = Size

pub data Ship { id: ShipId, from: End, draft: Depth, minutes: Span }

pub data Rules {
  under_keel: Depth,  // The water that a ship needs beyond its draft.
  headway: Span,      // The gap between two ships in a convoy, and before traffic turns around.
  convoy: ConvoySize,
  launch: Span,  // How long a pilot takes to change ends without a ship.
  notice: Span,  // How long before its turn a ship is cleared.
}

pub type ConvoySize = Int where it >= 1

// Closures are numbered in the order that they're announced, since a name can be used again.
pub type ClosureId = Size

pub data Closure {
  id: ClosureId,
  end: End?,  // If it has one, it only applies to ships that enter there.
  closes: Minute,
  reopens: Minute?,  // With none, it lasts until further notice.
}

pub fn Closure.is_over(self, minute: Int) -> Bool { @reopens is some(ends) and ends <= minute }

// A ship may leave in the minute that a closure starts, or enter in the minute that it ends.
pub fn Closure.bars(self, ship: Ship, enters: Minute) -> Bool {
  not @is_over(enters) and enters + ship.minutes > @closes and (@end is none or @end == ship.from)
}

pub type News =
  | arrival(ship: Ship, ready: Minute)
  | delay(ship: ShipId, ready: Minute)
  | priority(ShipId)  // It lasts until the ship enters, even if it's delayed.
  | duty(pilot: PilotId, is_on: Bool)
  | surge(Height)
  | close(Closure)
  | open(ClosureId)  // Whether it's ended or called off, it bars no ship that enters from now on.

// All that's heard in one minute. It's taken together, before any ship enters in that minute.
pub data Bulletin { at: Minute, news: List<News> }

pub data Passage { ship: Ship, enters: Minute, pilot: PilotId }

// A passage whose pilot is still to be chosen, to ask whether there's room or time for it. The 0 is
// only a placeholder: those answers don't depend on the pilot, and crew.staff replaces it.
pub fn Passage.unstaffed(ship: Ship, enters: Minute) -> Passage {
  Passage { ship, enters, pilot: 0 }
}

pub fn Passage.leaves(self) -> Int { @enters + @ship.minutes }

// A turn is a ship's time to enter, whoever its pilot is.
pub fn has_turn(plan: [Passage], turn: Passage) -> Bool {
  plan.any(other => other.ship == turn.ship and other.enters == turn.enters)
}

pub spec fn times_in(plan: [Passage], ship: Ship) -> Int {
  plan.count(passage => passage.ship == ship)
}
