// The older C module in legacy/. old_harbor.c answers the port, in a sandbox.
import ./scenario { Scenario }
import ./tides { TideTable }
import ./traffic { Bulletin, Passage, PilotId, Rules, ShipId }
import ./units { Depth, Meters, Minute }

// The charted depth plus the tide, with room to add a surge. It's below zero if the channel dries.
pub type Sounding = Meters where -2000 <= it <= 3000

pub data Entry { ship: ShipId, enters: Minute, pilot: PilotId }

pub port OldHarbor {
  // The depth at each minute from the first tide to the last.
  depths(tides: TideTable, charted: Depth) readonly -> List<Sounding>

  // Runs the old queue to the end of the table, and returns the ships in the order they entered.
  run_queue(
    tides: TideTable,
    charted: Depth,
    rules: Rules,
    pilots: Size,
    bulletins: [Bulletin],
  ) readonly -> List<Entry>
}

pub fn replay(scenario: Scenario) -> List<Passage> {
  Scenario { tides, charted, rules, log } = scenario
  entries = OldHarbor.run_queue(tides, charted, rules, log.pilots.size, log.bulletins)
  entries.map(entry => Passage {
    ship: log.calls[entry.ship].ship,
    enters: entry.enters,
    pilot: entry.pilot,
  })
}
