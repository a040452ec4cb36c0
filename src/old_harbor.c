// Converts between old_harbor.stet's types and the older module's. Their ranges fit C's ints.
// files: legacy
// cc: -Ilegacy legacy/depth.c
#include <stdlib.h>
#include "harbor.h"
#include "stet.h"

// The table's memory is freed when the call from Stet ends.
static struct hb_table table_of(TideList tides, Meters charted) {
  struct hb_table table = {charted.units, tides.size, stet_allocate(tides.size * sizeof(struct hb_tide))};
  for (size_t i = 0; i < tides.size; i++) {
    table.tides[i] = (struct hb_tide){tides.data[i].at, tides.data[i].height.units};
  }
  return table;
}

static MetersList old_harbor_depths(TideList tides, Meters charted) {
  struct hb_table table = table_of(tides, charted);
  MetersList depths = {0};
  for (hb_time at = table.tides[0].at; at <= table.tides[table.count - 1].at; at++) {
    stet_push(&depths, (Meters){hb_depth(&table, at)});
  }
  return depths;
}
