/* The port's older harbor module. Times are in minutes, and lengths in centimeters. */
#ifndef HARBOR_H
#define HARBOR_H

#include <stddef.h>

typedef long long hb_time;

/* ---- Depth (depth.c) ---- */

/* A high or a low water. */
struct hb_tide {
    hb_time at;
    int height;
};

/* There are at least two tides, in order, and no more than a day apart. */
struct hb_table {
    int charted_depth;
    size_t count;
    struct hb_tide *tides;
};

/* The depth at a time that the table doesn't cover. No ship floats in it. */
#define HB_NO_DEPTH (-1000000)

/* The depth at the channel's shallowest point, rounded down. */
int hb_depth(const struct hb_table *table, hb_time at);

#endif
