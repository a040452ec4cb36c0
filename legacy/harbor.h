/* The port's older harbor module. Times are in minutes, and lengths in centimeters. */
#ifndef HARBOR_H
#define HARBOR_H

#include <limits.h>
#include <stddef.h>

typedef long long hb_time;

/* ---- Depth (depth.c) ---- */

/* A high or a low water. */
struct hb_tide {
    hb_time at;
    int height;
};

/* There are at least two tides, in order, and no more than a day apart. */
struct hb_table {
    int charted_depth;
    size_t count;
    struct hb_tide *tides;
};

/* The depth at a time that the table doesn't cover. No ship floats in it. */
#define HB_NO_DEPTH (-1000000)

/* The depth at the channel's shallowest point, rounded down. */
int hb_depth(const struct hb_table *table, hb_time at);

/* ---- The queue (queue.c) ---- */

struct hb_rules {
    int under_keel;
    int headway;
    long long convoy;
};

struct hb_ship {
    size_t id;
    int inbound;
    int draft;
    int minutes;
    hb_time ready;
};

#define HB_FURTHER_NOTICE LLONG_MAX

/* Bars a passage that enters before it reopens, and leaves after it closes. */
struct hb_closure {
    size_t id;
    int bars_inbound;
    int bars_outbound;
    hb_time closes;
    hb_time reopens;
};

struct hb_queue;

/* Called for each ship as it enters the channel. */
typedef void hb_on_entry(void *context, size_t ship, hb_time enters, size_t pilot);

/* Starts at the table's first tide, with every pilot off duty. The table has to outlive the queue.
 * Returns NULL if memory runs out. */
struct hb_queue *hb_open(const struct hb_table *table, struct hb_rules rules, size_t pilots);
void hb_close(struct hb_queue *queue);

/* Returns -1 if memory runs out, and otherwise 0. */
int hb_arrive(struct hb_queue *queue, struct hb_ship ship);
/* Does nothing if the ship has already entered. */
void hb_delay(struct hb_queue *queue, size_t ship, hb_time ready);
void hb_set_duty(struct hb_queue *queue, size_t pilot, int on_duty);
void hb_set_surge(struct hb_queue *queue, int surge);
/* Returns -1 if memory runs out, and otherwise 0. */
int hb_add_closure(struct hb_queue *queue, struct hb_closure closure);
/* Ends it now, or calls it off. */
void hb_end_closure(struct hb_queue *queue, size_t closure);

/* Runs every minute before `until`. */
void hb_run(struct hb_queue *queue, hb_time until, hb_on_entry *on_entry, void *context);

#endif
