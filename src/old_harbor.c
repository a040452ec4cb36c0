// Converts between old_harbor.stet's types and the older module's. Their ranges fit C's ints.
// files: legacy
// cc: -Ilegacy legacy/depth.c legacy/queue.c
#include <stdlib.h>
#include "harbor.h"
#include "stet.h"

// The table's memory is freed when the call from Stet ends.
static struct hb_table table_of(TideList tides, Meters charted) {
  struct hb_table table = {charted.units, tides.size, stet_allocate(tides.size * sizeof(struct hb_tide))};
  for (size_t i = 0; i < tides.size; i++) {
    table.tides[i] = (struct hb_tide){tides.data[i].at, tides.data[i].height.units};
  }
  return table;
}

static MetersList old_harbor_depths(TideList tides, Meters charted) {
  struct hb_table table = table_of(tides, charted);
  MetersList depths = {0};
  for (hb_time at = table.tides[0].at; at <= table.tides[table.count - 1].at; at++) {
    stet_push(&depths, (Meters){hb_depth(&table, at)});
  }
  return depths;
}

static struct hb_closure closure_of(Closure closure) {
  return (struct hb_closure){
    .id = closure.id,
    .bars_inbound = !closure.end.is_some || closure.end.value == End_sea,
    .bars_outbound = !closure.end.is_some || closure.end.value == End_harbor,
    .closes = closure.closes,
    .reopens = closure.reopens.is_some ? closure.reopens.value : HB_FURTHER_NOTICE,
  };
}

static void tell(struct hb_queue *queue, News news) {
  switch (news.kind) {
    case News_arrival: {
      Ship ship = news.arrival.ship;
      struct hb_ship arrived = {ship.id, ship.from == End_sea, ship.draft.units, ship.minutes, news.arrival.ready};
      if (hb_arrive(queue, arrived) != 0) abort();
      break;
    }
    case News_delay: hb_delay(queue, news.delay.ship, news.delay.ready); break;
    case News_priority: break;  // The old queue has no such thing.
    case News_duty: hb_set_duty(queue, news.duty.pilot, news.duty.is_on); break;
    case News_surge: hb_set_surge(queue, news.surge.units); break;
    case News_close:
      if (hb_add_closure(queue, closure_of(news.close)) != 0) abort();
      break;
    case News_open: hb_end_closure(queue, news.open); break;
  }
}

static void record_entry(void *entries, size_t ship, hb_time enters, size_t pilot) {
  stet_push((EntryList *)entries, (Entry){ship, enters, pilot});
}

static EntryList old_harbor_run_queue(TideList tides, Meters charted, Rules rules, int64_t pilots, BulletinList bulletins) {
  struct hb_table table = table_of(tides, charted);
  struct hb_queue *queue = hb_open(&table, (struct hb_rules){rules.under_keel.units, rules.headway, rules.convoy}, pilots);
  if (!queue) abort();

  EntryList entries = {0};
  for (size_t i = 0; i < bulletins.size; i++) {
    Bulletin bulletin = bulletins.data[i];
    hb_run(queue, bulletin.at, record_entry, &entries);
    for (size_t j = 0; j < bulletin.news.size; j++) tell(queue, bulletin.news.data[j]);
  }
  hb_run(queue, table.tides[table.count - 1].at, record_entry, &entries);
  hb_close(queue);
  return entries;
}
