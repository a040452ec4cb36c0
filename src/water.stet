// The modeled depth of the channel. The older C module calculates it, and this looks it up.
import ./old_harbor { OldHarbor, Sounding }
import ./tides { TideTable }
import ./units { Depth, Height, Meters, Minute }

pub data Water {
  start: Minute,
  depths: List<Sounding>,  // One for each minute, by the tide table.
  surge: Height = 0,       // How far the weather has put the water above the table.
}

pub fn Water.from_table(tides: TideTable, charted: Depth) -> Water {
  Water { start: tides[0].at, depths: OldHarbor.depths(tides, charted) }
}

// The first minute that the table doesn't cover.
pub fn Water.end(self) -> Int { @start + @depths.size }

// Whether the water is known to be `needed` deep at every minute from `first` to `last`.
pub fn Water.is_deep(self, needed: Meters, first: Int, last: Int) -> Bool {
  claim result
    == (@start <= first
      and last < @start + @depths.size
      and every minute in first..=last { @depths[minute - @start] + @surge >= needed })

  if first < @start or last >= @end() { return false }
  for minute in first..=last {
    if @depths[minute - @start] + @surge < needed { return false }
  }

  true
}
