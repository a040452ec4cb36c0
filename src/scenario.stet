// All that a replay depends on.
import ./logbook { Logbook }
import ./tides { TideTable }
import ./traffic { Rules }
import ./units { Depth }

pub data Scenario { tides: TideTable, charted: Depth, rules: Rules, log: Logbook }
