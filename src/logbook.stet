// The log that both schedulers replay: arrivals, delays, priorities, shifts, surges and closures.
import csv
import ./heard { arrivals, news_in }
import ./rows { bad_line }
import ./traffic { Bulletin, Closure, ClosureId, End, News, PilotId, Ship, ShipId }
import ./units { Depth, Height, Minute, Span }

// A ship as it was announced, before any delay.
pub data Call { name: Text, ship: Ship, announced: Minute, ready: Minute }

pub data Posting { name: Text, since: Minute, end: End }

// A closure as it turned out, which is none if it was called off. The schedulers can't know that
// ahead of time, so they go by the bulletins.
pub data Stoppage { name: Text, closure: Closure? }

pub data Logbook {
  calls: List<Call> = [],
  pilots: List<Posting> = [],      // Where each pilot starts.
  stoppages: List<Stoppage> = [],  // By ClosureId.
  bulletins: List<Bulletin> = [],
}

// The calls are the ships that the bulletins announce, and each has its own id. The bulletins are
// in order, with no two in one minute.
pub spec fn Logbook.is_consistent(self) -> Bool {
  arrivals(news_in(@bulletins)) == @calls.map(call => call.ship)
    and (every id, call in @calls { call.ship.id == id })
    and every i, bulletin in @bulletins {
      every earlier in @bulletins[..i] { earlier.at < bulletin.at }
    }
}

data Row {
  time: Text,
  event: Event,
  name: Text?,
  end: End?,
  draft: Depth?,
  minutes: Span?,
  ready: Text?,
  surge: Height?,
  closes: Text?,
  reopens: Text?,
}

Row is csv.Csv

type Event = arrive | delay | priority | pilot | off | on | surge | close | open

// The cells that an event may fill, so that a value in the wrong one isn't silently ignored.
table takes(event: Event, column: Str) -> Bool {
  :arrive     | "name" or "end" or "draft" or "minutes" or "ready" => true
  :delay      | "name" or "ready"                        => true
  :priority   | "name"                                   => true
  :pilot      | "name" or "end"                          => true
  :off or :on | "name"                                   => true
  :surge      | "surge"                                  => true
  :close      | "name" or "end" or "closes" or "reopens" => true
  :open       | "name"                                   => true
  _           | _                                        => false
}

fn Row.check_cells(self, line: Int) {
  cells = [
    ("name", @name is not none),
    ("end", @end is not none),
    ("draft", @draft is not none),
    ("minutes", @minutes is not none),
    ("ready", @ready is not none),
    ("surge", @surge is not none),
    ("closes", @closes is not none),
    ("reopens", @reopens is not none),
  ]
  for (column, is_filled) in cells {
    if is_filled and not takes(@event, column) {
      fail bad_line(line, "{column} has to be empty for \"{@event.name}\"")
    }
  }
}

const closure_columns: [Str] = ["closes", "reopens"]  // A log may leave these out.

fn missing_closure_columns(text: Str) -> List<Str> {
  names = rows.column_names(text)
  closure_columns.filter(column => not names.has(column))
}

// The line of the first closure that may have a time under a misspelled heading. That time would be
// ignored, so the closure would start now or never end.
fn first_misread_closure(text: Str, lines: [(Int, Row)]) -> Int? {
  closures = lines.filter_map(((line, row)) => if row.event == :close { line } else { none })
  if closures.is_empty() or missing_closure_columns(text).is_empty() { return none }

  partly_read = rows.partly_read_lines<Row>(text)
  closures.first_where(line => partly_read.has(line))
}

fn misread_closure(text: Str, line: Int) -> rows.BadInput {
  lacked = missing_closure_columns(text).join(" and ")
  bad_line(
    line,
    "the header lacks {lacked}, and this closure has a value in a column that would be ignored",
  )
}

fn missing(line: Int, column: Str) -> rows.BadInput { bad_line(line, "{column} is missing") }

// A ship, with the time that it was last said to be ready.
type KnownShip { id: ShipId, ready: Minute }

type Reader {
  logbook: Logbook = Logbook {},
  ships: Map<Text, KnownShip> = Map(),
  pilots: Map<Text, PilotId> = Map(),
  closures: Map<Text, ClosureId> = Map(),  // The latest to have each name.
}

fn Reader.arrival(edit self, line: Int, name: Str, row: Row, at: Minute) -> News {
  if @ships.has(name) {
    fail bad_line(line, "{name} has already arrived, and each passage needs its own name")
  }

  ready = if row.ready is some(cell) { rows.read_time(line, cell) } else { at }
  if ready < at {
    fail bad_line(line, "{name} can't be ready before it's announced")
  }

  ship = Ship {
    id: @logbook.calls.size,
    from: row.end else fail missing(line, "end"),
    draft: row.draft else fail missing(line, "draft"),
    minutes: row.minutes else fail missing(line, "minutes"),
  }

  @ships[name] = KnownShip { id: ship.id, ready }
  @logbook.calls.push(Call { name, ship, announced: at, ready })
  :arrival(ship, ready)
}

fn Reader.known_ship(self, line: Int, name: Str) -> KnownShip {
  @ships.get(name) else fail bad_line(line, "no ship named {name} has arrived")
}

fn Reader.delay(edit self, line: Int, name: Str, row: Row, at: Minute) -> News {
  ship = @known_ship(line, name)
  ready = rows.read_time(line, row.ready else fail missing(line, "ready"))
  if ready < max(ship.ready, at) {
    fail bad_line(line, "a delay can't end in the past, or make a ship earlier")
  }

  @ships[name] = KnownShip { ..ship, ready }
  :delay(ship.id, ready)
}

fn Reader.new_pilot(edit self, line: Int, name: Str, row: Row, at: Minute) -> News {
  if @pilots.has(name) { fail bad_line(line, "there's already a pilot named {name}") }
  pilot = @logbook.pilots.size
  @pilots[name] = pilot
  @logbook.pilots.push(Posting { name, since: at, end: row.end else fail missing(line, "end") })
  :duty(pilot, true)
}

fn Reader.known_pilot(self, line: Int, name: Str) -> PilotId {
  @pilots.get(name) else fail bad_line(line, "there's no pilot named {name}")
}

// The closure that holds this name, which it does until the minute that it ends or is called off.
fn Reader.holder(self, name: Str, at: Minute) -> Closure? {
  closure = try @logbook.stoppages[try @closures.get(name)].closure
  if closure.is_over(at) { none } else { closure }
}

fn Reader.close(edit self, line: Int, name: Str, row: Row, at: Minute) -> News {
  if @holder(name, at) is not none {
    fail bad_line(line, "there's already a closure named {name}, which hasn't ended")
  }

  closes = if row.closes is some(cell) { rows.read_time(line, cell) } else { at }
  if closes < at { fail bad_line(line, "a closure can't start in the past") }

  closure = Closure {
    id: @logbook.stoppages.size,
    end: row.end,
    closes,
    reopens: if row.reopens is some(cell) { rows.read_time(line, cell) } else { none },
  }

  if closure.is_over(closes) { fail bad_line(line, "a closure has to end after it starts") }

  @closures[name] = closure.id
  @logbook.stoppages.push(Stoppage { name, closure })
  :close(closure)
}

fn Reader.open(edit self, line: Int, name: Str, at: Minute) -> News {
  closure = @holder(name, at)
    else fail bad_line(line, "there's no closure named {name}, or it has already ended")
  @logbook.stoppages[closure.id].closure = if closure.closes < at {
    Closure { ..closure, reopens: at }
  } else {
    none
  }

  :open(closure.id)
}

// Reads a log whose events all fall from `first` to `last`, the times that the tide table covers.
pub fn parse(text: Str, first: Minute, last: Minute) -> Logbook {
  claim if succeeds { result.is_consistent() }

  lines = rows.decode<Row>(text, optional_columns: closure_columns)
  misread_line = first_misread_closure(text, lines)
  var reader = Reader {}
  for (line, row) in lines {
    invariant reader.logbook.is_consistent()

    at = rows.read_time(line, row.time)
    if not first <= at <= last {
      fail bad_line(line, "the tide table doesn't cover {row.time}")
    }

    row.check_cells(line)
    if line == misread_line { fail misread_closure(text, line) }
    news: News = match (row.event, row.name) {
      (:surge, _) => :surge(row.surge else fail missing(line, "surge"))
      (_, none) => fail missing(line, "name")
      (:arrive, some(name)) => reader.arrival(line, name, row, at)
      (:delay, some(name)) => reader.delay(line, name, row, at)
      (:priority, some(name)) => :priority(reader.known_ship(line, name).id)
      (:pilot, some(name)) => reader.new_pilot(line, name, row, at)
      (:off, some(name)) => :duty(reader.known_pilot(line, name), false)
      (:on, some(name)) => :duty(reader.known_pilot(line, name), true)
      (:close, some(name)) => reader.close(line, name, row, at)
      (:open, some(name)) => reader.open(line, name, at)
    }

    edit bulletins = reader.logbook.bulletins
    latest = bulletins.last()?.at
    if latest is some(time) and at < time {
      fail bad_line(line, "this is earlier than the line above")
    }

    // These steps make the proof much quicker.
    spec earlier = news_in(bulletins)
    if latest != at { bulletins.push(Bulletin { at, news: [] }) }
    bulletins[bulletins.size - 1].news.push(news)
    prove news_in(bulletins) == earlier + [news]
    prove arrivals(earlier + [news]) == arrivals(earlier) + arrivals([news])
  }

  reader.logbook
}
