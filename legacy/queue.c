/* The old queue: first come, first served.
 *
 * When the channel is empty, the first ship that can go leads a convoy, and ships from the same end
 * that can go right behind it follow. It doesn't look at whose tide is about to close. Pilots are
 * one rota, with no record of which end they're at. Bad news scraps the rest of the convoy, and a
 * delayed ship goes to the back of the queue. */
#include <stdlib.h>
#include "harbor.h"

struct pilot {
    int on_duty;
    int booked;
    hb_time free_at;
};

struct entry {
    struct hb_ship ship;
    int booked; /* If so, the next two say for when and with whom. */
    hb_time enters;
    size_t pilot;
    struct entry *next;
};

struct notice {
    struct hb_closure closure;
    struct notice *next;
};

struct hb_queue {
    const struct hb_table *table;
    struct hb_rules rules;
    hb_time now;
    hb_time empty_at;
    int surge;
    long long booked;
    struct entry *first;
    struct notice *notices; /* The closures that haven't ended, in the order that they start. */
    size_t pilot_count;
    struct pilot pilots[];
};

struct hb_queue *hb_open(const struct hb_table *table, struct hb_rules rules, size_t pilots)
{
    struct hb_queue *queue = calloc(1, sizeof *queue + pilots * sizeof(struct pilot));

    if (!queue)
        return NULL;
    queue->table = table;
    queue->rules = rules;
    queue->now = table->tides[0].at;
    queue->pilot_count = pilots;
    return queue;
}

static struct entry *detach(struct entry **link)
{
    struct entry *entry = *link;

    *link = entry->next;
    entry->next = NULL;
    return entry;
}

static void append(struct hb_queue *queue, struct entry *entry)
{
    struct entry **link = &queue->first;

    while (*link)
        link = &(*link)->next;
    *link = entry;
}

static void drop_notice(struct notice **link)
{
    struct notice *notice = *link;

    *link = notice->next;
    free(notice);
}

void hb_close(struct hb_queue *queue)
{
    while (queue->first)
        free(detach(&queue->first));
    while (queue->notices)
        drop_notice(&queue->notices);
    free(queue);
}

int hb_arrive(struct hb_queue *queue, struct hb_ship ship)
{
    struct entry *entry = calloc(1, sizeof *entry);

    if (!entry)
        return -1;
    entry->ship = ship;
    append(queue, entry);
    return 0;
}

static void scrap_convoy(struct hb_queue *queue)
{
    for (struct entry *entry = queue->first; entry; entry = entry->next)
        entry->booked = 0;
    for (size_t i = 0; i < queue->pilot_count; i++)
        queue->pilots[i].booked = 0;
    queue->booked = 0;
}

void hb_delay(struct hb_queue *queue, size_t ship, hb_time ready)
{
    struct entry **link = &queue->first;

    while (*link && (*link)->ship.id != ship)
        link = &(*link)->next;
    if (!*link)
        return;
    if ((*link)->booked)
        scrap_convoy(queue);
    (*link)->ship.ready = ready;
    append(queue, detach(link));
}

void hb_set_duty(struct hb_queue *queue, size_t pilot, int on_duty)
{
    if (!on_duty && queue->pilots[pilot].booked)
        scrap_convoy(queue);
    queue->pilots[pilot].on_duty = on_duty;
}

void hb_set_surge(struct hb_queue *queue, int surge)
{
    if (surge < queue->surge)
        scrap_convoy(queue);
    queue->surge = surge;
}

static int bars(const struct hb_closure *closure, const struct hb_ship *ship, hb_time enters)
{
    return (ship->inbound ? closure->bars_inbound : closure->bars_outbound) &&
           enters < closure->reopens && enters + ship->minutes > closure->closes;
}

int hb_add_closure(struct hb_queue *queue, struct hb_closure closure)
{
    struct notice **link = &queue->notices, *notice = malloc(sizeof *notice);

    if (!notice)
        return -1;
    while (*link && (*link)->closure.closes < closure.closes)
        link = &(*link)->next;
    *notice = (struct notice){closure, *link};
    *link = notice;
    for (struct entry *entry = queue->first; entry && queue->booked; entry = entry->next) {
        if (entry->booked && bars(&closure, &entry->ship, entry->enters))
            scrap_convoy(queue);
    }
    return 0;
}

void hb_end_closure(struct hb_queue *queue, size_t closure)
{
    struct notice **link = &queue->notices;

    while (*link && (*link)->closure.id != closure)
        link = &(*link)->next;
    if (*link)
        drop_notice(link);
}

static void drop_ended_closures(struct hb_queue *queue)
{
    struct notice **link = &queue->notices;

    while (*link && (*link)->closure.closes < queue->now) {
        if ((*link)->closure.reopens <= queue->now)
            drop_notice(link);
        else
            link = &(*link)->next;
    }
}

static int is_barred(const struct hb_queue *queue, const struct hb_ship *ship, hb_time enters)
{
    const struct notice *notice = queue->notices;

    for (; notice && notice->closure.closes < enters + ship->minutes; notice = notice->next) {
        if (bars(&notice->closure, ship, enters))
            return 1;
    }
    return 0;
}

static int has_water(const struct hb_queue *queue, const struct hb_ship *ship, hb_time enters)
{
    for (hb_time at = enters; at <= enters + ship->minutes; at++) {
        if (hb_depth(queue->table, at) + queue->surge < ship->draft + queue->rules.under_keel)
            return 0;
    }
    return 1;
}

/* The pilot who has been free the longest, or NULL. All are ashore while the channel is empty. */
static struct pilot *next_on_rota(struct hb_queue *queue)
{
    struct pilot *next = NULL;

    for (size_t i = 0; i < queue->pilot_count; i++) {
        struct pilot *pilot = &queue->pilots[i];

        if (pilot->on_duty && !pilot->booked && (!next || pilot->free_at < next->free_at))
            next = pilot;
    }
    return next;
}

/* A faster ship starts further back, so that it's still a headway behind at the far end. */
static hb_time slot_behind(const struct entry *ahead, const struct hb_ship *ship, int headway)
{
    int gain = ahead->ship.minutes - ship->minutes;

    return ahead->enters + headway + (gain > 0 ? gain : 0);
}

static void form_convoy(struct hb_queue *queue)
{
    struct entry *tail = NULL;
    struct pilot *pilot = next_on_rota(queue);

    for (struct entry *entry = queue->first; entry && pilot; entry = entry->next) {
        hb_time enters = tail ? slot_behind(tail, &entry->ship, queue->rules.headway) : queue->now;

        if (tail && tail->ship.inbound != entry->ship.inbound)
            continue;
        if (entry->ship.ready > enters || is_barred(queue, &entry->ship, enters) ||
            !has_water(queue, &entry->ship, enters))
            continue;
        entry->booked = pilot->booked = 1;
        entry->enters = enters;
        entry->pilot = (size_t)(pilot - queue->pilots);
        if (++queue->booked == queue->rules.convoy)
            return;
        tail = entry;
        pilot = next_on_rota(queue);
    }
}

static void send_due_ship(struct hb_queue *queue, hb_on_entry *on_entry, void *context)
{
    struct entry **link = &queue->first, *entry;
    hb_time leaves;

    while (*link && !((*link)->booked && (*link)->enters == queue->now))
        link = &(*link)->next;
    if (!*link)
        return;
    entry = detach(link);
    leaves = entry->enters + entry->ship.minutes;
    queue->booked--;
    queue->empty_at = leaves + queue->rules.headway;
    queue->pilots[entry->pilot].booked = 0;
    queue->pilots[entry->pilot].free_at = leaves;
    on_entry(context, entry->ship.id, entry->enters, entry->pilot);
    free(entry);
}

void hb_run(struct hb_queue *queue, hb_time until, hb_on_entry *on_entry, void *context)
{
    for (; queue->now < until; queue->now++) {
        drop_ended_closures(queue);
        if (!queue->booked && queue->now >= queue->empty_at)
            form_convoy(queue);
        if (queue->booked)
            send_due_ship(queue, on_entry, context);
    }
}
