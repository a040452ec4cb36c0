// What both schedulers work with: ships, the port's rules, news and passages.
import ./units { Depth, Height, Minute, Span }

pub table End | heading: Str {
  sea         | "inbound"
  harbor      | "outbound"
}

pub table End.other(self) -> End {
  :sea    => :harbor
  :harbor => :sea
}

// Ships and pilots are numbered in the order that the log first names them.
pub type ShipId = Size
pub type PilotId = Size

pub data Ship { id: ShipId, from: End, draft: Depth, minutes: Span }

pub data Rules {
  under_keel: Depth,  // The water that a ship needs beyond its draft.
  headway: Span,      // The gap between two ships in a convoy, and before traffic turns around.
  convoy: ConvoySize,
  launch: Span,  // How long a pilot takes to change ends without a ship.
  notice: Span,  // How long before its turn a ship is cleared.
}

pub type ConvoySize = Int where it >= 1

pub type News =
  | arrival(ship: Ship, ready: Minute)
  | delay(ship: ShipId, ready: Minute)
  | duty(pilot: PilotId, is_on: Bool)
  | surge(Height)

// All that's heard in one minute. It's taken together, before any ship enters in that minute.
pub data Bulletin { at: Minute, news: List<News> }

pub data Passage { ship: Ship, enters: Minute, pilot: PilotId }

pub fn Passage.leaves(self) -> Int { @enters + @ship.minutes }

// A turn is a ship's time to enter, whoever its pilot is.
pub fn has_turn(plan: [Passage], turn: Passage) -> Bool {
  plan.any(other => other.ship == turn.ship and other.enters == turn.enters)
}

pub spec fn times_in(plan: [Passage], ship: Ship) -> Int {
  plan.count(passage => passage.ship == ship)
}
