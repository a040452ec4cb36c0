/* Depth from a tide table, by the rule of twelfths: in each sixth of the time between two tides,
 * the water moves 1, 2, 3, 3, 2 and 1 twelfths of their range. */
#include "harbor.h"

static const int twelfths_during[7] = {1, 2, 3, 3, 2, 1, 0};
static const int twelfths_before[7] = {0, 1, 3, 6, 9, 11, 12};

/* C rounds toward zero, which would overstate the depth on a falling tide. */
static long long divide_down(long long a, long long b)
{
    return a / b - (a % b < 0);
}

static int height_between(const struct hb_tide *from, const struct hb_tide *to, hb_time at)
{
    hb_time period = to->at - from->at;
    hb_time sixth = (at - from->at) * 6 / period;
    hb_time rest = (at - from->at) * 6 % period;
    long long moved = twelfths_before[sixth] * period + twelfths_during[sixth] * rest;

    return from->height + (int)divide_down((to->height - from->height) * moved, 12 * period);
}

int hb_depth(const struct hb_table *table, hb_time at)
{
    size_t low = 0, high = table->count - 1;

    if (at < table->tides[low].at || at > table->tides[high].at)
        return HB_NO_DEPTH;
    while (high - low > 1) {
        size_t middle = low + (high - low) / 2;

        if (table->tides[middle].at <= at)
            low = middle;
        else
            high = middle;
    }
    return table->charted_depth + height_between(&table->tides[low], &table->tides[high], at);
}
