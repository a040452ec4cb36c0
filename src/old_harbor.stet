// The older C module in legacy/. old_harbor.c answers the port, in a sandbox.
import ./tides { TideTable }
import ./units { Depth, Meters }

// The charted depth plus the tide. It's below zero when the channel dries.
pub type Sounding = Meters where -1000 <= it <= 2000

pub port OldHarbor {
  // The depth at each minute from the first tide to the last.
  depths(tides: TideTable, charted: Depth) readonly -> List<Sounding>
}
