// The comparison as an SVG picture: one sheet for each day that has something to show. On a sheet,
// the depth, each scheduler's traffic and the ships that fared differently share one time axis.
import markup
import ./comparison { Comparison, Scheduler, Voyage }
import ./pilots { Trip }
import ./report
import ./traffic { Closure, End }
import ./units { clock_text, minute_text }

// Sizes, in pixels.
const margin_left = 150
const plot_width = 1080
const margin_right = 110
const heading_height = 70
const axis_height = 44
const panel_height = 80
const panel_gap = 26
const row_height = 28
const label_height = 13
const rows_top = 3 * (panel_height + panel_gap)

const sheet_minutes = 24 * 60
const name_length = 20

const same_color = "#9aa3ab"
const missed_color = "#d1242f"
const closed_color = "#6639ba"

table color(scheduler: Scheduler) -> Str {
  :legacy      => "#d98a00"
  :replacement => "#1769c2"
}

type Sheet { start: Int, end: Int }

fn Sheet.x(self, minute: Int) -> Int { (minute - @start) * plot_width / (@end - @start) }

fn Sheet.covers(self, first: Int, last: Int) -> Bool { first < @end and last >= @start }

fn Sheet.has_row_for(self, voyage: Voyage) -> Bool {
  Scheduler.all.any(scheduler => {
    fared = voyage.under(scheduler)
    fared.missed.any(window => @covers(window.first_chance, window.last_chance))
      or (fared.passage is some(made)
        and @covers(made.enters, made.leaves())
        and (voyage.differs() or not fared.hazards.is_empty()))
  })
}

// The first and last minutes that have to be on a sheet, for each closure that starts within the
// table. One that outlasts the table only needs its start, or it could add months of empty sheets.
fn closed_spells(compared: Comparison) -> List<(Int, Int)> {
  last_minute = compared.water.end() - 1
  var spells = List<(Int, Int)>()
  for stoppage in compared.stoppages {
    closure = stoppage.closure else continue
    if closure.reopens is some(reopens) and reopens <= last_minute {
      spells.push((closure.closes, reopens - 1))
    } else if closure.closes <= last_minute {
      spells.push((closure.closes, closure.closes))
    }
  }

  spells
}

// The sheets that have a row or a closure, or just the first if none has.
fn sheets(compared: Comparison) -> List<Sheet> {
  last_minute = compared.water.end() - 1
  first_due = compared.voyages.map(voyage => min(voyage.call.ready, last_minute)).min()
    else compared.water.start
  spells = closed_spells(compared)
  earliest = min(first_due, spells.map(((first, _)) => first).min() else first_due)
  start = earliest - earliest % 60
  var done = spells.map(((_, last)) => last).max() else start
  for voyage in compared.voyages {
    for scheduler in Scheduler.all {
      done = max(done, voyage.under(scheduler).passage?.leaves() else last_minute)
    }
  }

  length = min((done + 1 - start).round_up(60), sheet_minutes)
  all = List.filled_by((done + 1 - start).ceil_div(length), i => Sheet {
    start: start + i * length,
    end: start + (i + 1) * length,
  })

  eventful = all.filter(
    sheet => spells.any(((first, last)) => sheet.covers(first, last))
      or compared.voyages.any(voyage => sheet.has_row_for(voyage))
  )
  if eventful.is_empty() { [all[0]] } else { eventful }
}

pub fn svg(compared: Comparison) -> Text {
  var parts = List<Html>(), top = heading_height
  for sheet in sheets(compared) {
    rows = compared.voyages
      .filter(voyage => sheet.has_row_for(voyage))
      .sorted_by(voyage => voyage.call.ready)
    height = rows_top + rows.size * row_height
    parts.push(
      "<g transform='translate({margin_left} {top + axis_height})'>\n{sheet.draw(compared, rows, height)}</g>\n"
    )
    top += axis_height + height + panel_gap
  }

  width = margin_left + plot_width + margin_right
  picture: Html = """
    <svg xmlns="http://www.w3.org/2000/svg" width="{width}" height="{top}" viewBox="0 0 {width} {top}" font-family="sans-serif" font-size="12" fill="#24292f">
    <rect width="{width}" height="{top}" fill="#ffffff"/>
    {heading(compared)}{parts}</svg>

    """
  picture.xml()
}

fn heading(compared: Comparison) -> Html {
  differing = compared.voyages.count(voyage => voyage.differs())
  old_missed = compared.voyages.sum(voyage => voyage.legacy.missed.size)
  new_missed = compared.voyages.sum(voyage => voyage.replacement.missed.size)
  var keys: List<(Html, Str)> = [
    (bar(0, 24, 0, color(:legacy)), "old passage"),
    (bar(0, 24, 0, color(:replacement)), "new passage"),
    (bar(0, 24, 0, same_color), "same in both"),
    (bar(0, 24, 0, missed_color), "missed tide"),
    (line(0, 0, 24, 0, same_color), "waiting"),
    (line(0, 0, 24, 0, same_color, dashes: "3"), "pilot's launch"),
    (hazard_ring(18, 0), "hazard"),
  ]
  if not closed_spells(compared).is_empty() { keys.push((shade(0, 24, -6, 12), "closed")) }

  var legend = List<Html>()
  for i, (sample, meaning) in keys {
    legend.push(
      "<g transform='translate({margin_left + i * 140} 54)'>{sample}<text x='30' y='4'>{meaning}</text></g>\n"
    )
  }

  title = "{differing} of {compared.voyages.size} passages differ. Tides missed: {old_missed} old, {new_missed} new."
  "<text x='{margin_left}' y='30' font-size='18'>{title}</text>\n{legend}"
}

fn Sheet.draw(self, compared: Comparison, rows: [Voyage], height: Int) -> Html {
  var parts: List<Html> = [@axis(compared, height), @depth(compared)]
  for i, scheduler in Scheduler.all {
    parts.push(lowered((i + 1) * (panel_height + panel_gap), @traffic(compared, scheduler)))
  }

  for i, voyage in rows {
    parts.push(lowered(rows_top + i * row_height, @row(compared, voyage)))
  }

  Html.join(parts)
}

fn Sheet.axis(self, compared: Comparison, height: Int) -> Html {
  var axis: Html = "<text y='-26' font-weight='bold'>From {minute_text(@start)}</text>\n"
  for hour in @start..min(@end + 1, compared.water.end()) by 60 {
    axis.add(line(@x(hour), 0, @x(hour), height, "#e8ebee"))
    axis.add(
      "<text x='{@x(hour)}' y='-8' text-anchor='middle' font-size='11'>{clock_text(hour)}</text>\n"
    )
  }

  axis
}

fn Sheet.depth(self, compared: Comparison) -> Html {
  water = compared.water
  first = max(@start, water.start)  // A sheet starts on the hour, and the table needn't.
  depths = water.depths[first - water.start..].first_items(@end - first + 1)
  (some(low), some(high)) =
    (depths.min(), depths.max()) else panic("every sheet overlaps the table")
  range = max((high - low).units, 1)
  var points = "{@x(first)},{panel_height}"
  for offset, depth in depths {
    if offset % 10 != 0 and offset != depths.size - 1 { continue }
    y = F64((high - depth).units * panel_height) / F64(range)
    points.add(" {@x(first + offset)},{y.to_fixed(1)}")
  }

  points.add(" {@x(first + depths.size - 1)},{panel_height}")
  panel("Depth", "{high} m", "{low} m", "<polygon points='{points}' fill='#bfe0ea'/>")
}

// Each passage is a line from one end to the other, so opposing ships that met would cross.
fn Sheet.traffic(self, compared: Comparison, scheduler: Scheduler) -> Html {
  var marks = @closures(compared)
  if scheduler is :replacement {
    for trip in compared.launches {
      if @covers(trip.starts, trip.ends) { marks.push(@crossing(trip, same_color)) }
    }
  }

  for voyage in compared.voyages {
    made = voyage.under(scheduler).passage else continue
    if not @covers(made.enters, made.leaves()) { continue }
    crossing =
      @crossing(Trip.aboard(made), if voyage.differs() { color(scheduler) } else { same_color })
    marks.push(
      titled("{voyage.call.name}: {report.entry_text(compared, voyage.under(scheduler))}", crossing)
    )
  }

  panel("{scheduler.label} queue", "harbor", "sea", Html.join(marks))
}

// Closures may overlap, so their labels take turns down the panel.
fn Sheet.closures(self, compared: Comparison) -> List<Html> {
  var shown = List<(Text, Closure)>()
  for stoppage in compared.stoppages {
    closure = stoppage.closure else continue
    if closure.closes < @end and not closure.is_over(@start) {
      shown.push((stoppage.name, closure))
    }
  }

  var marks = List<Html>()
  for i, (name, closure) in shown.sorted_by(((_, closure)) => closure.closes) {
    marks.push(@closure(name, closure, (1 + i % (panel_height / label_height)) * label_height))
  }

  marks
}

fn Sheet.closure(self, name: Str, closure: Closure, label_y: Int) -> Html {
  left = @x(max(closure.closes, @start))
  right = @x(min(closure.reopens else @end, @end))
  label = if closure.end is some(end) { "{name}, {end.heading}" } else { "{name}" }
  until = closure.reopens.map(reopens => minute_text(reopens)) else "further notice"

  // Near the right edge, a label runs to the left so that it isn't cut off.
  (x, anchor) = if left < plot_width * 3 / 4 { (left + 3, "start") } else { (right - 3, "end") }
  titled("{label}: closed from {minute_text(closure.closes)} until {until}", Html.join([
    shade(left, right, 0, panel_height),
    "<text x='{x}' y='{label_y}' text-anchor='{anchor}' font-size='11' fill='{closed_color}'>{label}</text>",
  ]))
}

table level(end: End) -> Int {
  :harbor => 0
  :sea    => panel_height
}

fn Sheet.crossing(self, trip: Trip, stroke: Str) -> Html {
  (width, dashes) = if trip.ship is none { (1, "3") } else { (2, "none") }
  line(
    @x(trip.starts),
    level(trip.from),
    @x(trip.ends),
    level(trip.from.other()),
    stroke,
    width,
    dashes,
  )
}

fn Sheet.row(self, compared: Comparison, voyage: Voyage) -> Html {
  name = voyage.call.name
  var label = ""
  for character in name.char_list().first_items(name_length) { label.push_char(character) }
  if label != name { label.add("…") }

  lanes =
    Html.join([@lane(compared, voyage, :legacy, 9), @lane(compared, voyage, :replacement, 19)])
  Html.join([
    titled(name, "<text x='-8' y='18' text-anchor='end'>{label}</text>"),
    clipped(row_height, lanes),
    "<text x='{plot_width + 8}' y='18'>{report.change_text(voyage)}</text>",
  ])
}

// One ship under one scheduler: its wait, the tides that went by, and its passage.
fn Sheet.lane(self, compared: Comparison, voyage: Voyage, scheduler: Scheduler, y: Int) -> Html {
  fared = voyage.under(scheduler)
  var lane = line(@x(voyage.call.ready), y, @x(voyage.call.ready + fared.wait), y, color(scheduler))
  for window in fared.missed {
    if not @covers(window.first_chance, window.last_chance) { continue }
    lane.add(
      titled(
        "Missed tide: last chance {minute_text(window.last_chance)}",
        bar(@x(window.first_chance), @x(window.last_chance), y, missed_color),
      )
    )
  }

  if fared.passage is some(made) {
    lane.add(
      titled(
        report.entry_text(compared, fared),
        bar(@x(made.enters), @x(made.leaves()), y, color(scheduler)),
      )
    )
    if not fared.hazards.is_empty() {
      lane.add(
        titled(fared.hazards.map(hazard => hazard.text).join(". "), hazard_ring(@x(made.enters), y))
      )
    }
  }

  lane
}

fn panel(title: Str, top_label: Str, bottom_label: Str, marks: Html) -> Html {
  Html.join([
    "<text x='-8' y='4' text-anchor='end' font-size='11'>{top_label}</text>",
    "<text x='-8' y='{panel_height / 2 + 4}' text-anchor='end' font-weight='bold'>{title}</text>",
    "<text x='-8' y='{panel_height + 4}' text-anchor='end' font-size='11'>{bottom_label}</text>",
    line(0, 0, plot_width, 0, "#c9cfd5"),
    line(0, panel_height, plot_width, panel_height, "#c9cfd5"),
    clipped(panel_height, marks),
  ])
}

// An inner svg element hides whatever runs on to another sheet.
fn clipped(height: Int, marks: Html) -> Html {
  "<svg width='{plot_width}' height='{height}'>{marks}</svg>"
}

fn lowered(by_pixels: Int, marks: Html) -> Html {
  "<g transform='translate(0 {by_pixels})'>{marks}</g>\n"
}

fn titled(title: Str, mark: Html) -> Html { "<g><title>{title}</title>{mark}</g>" }

fn line(
  x1: Int,
  y1: Int,
  x2: Int,
  y2: Int,
  stroke: Str,
  width: Int = 1,
  dashes: Str = "none",
) -> Html {
  "<line x1='{x1}' y1='{y1}' x2='{x2}' y2='{y2}' stroke='{stroke}' stroke-width='{width}' stroke-dasharray='{dashes}'/>"
}

// A tide with only a minute's chance still has to be visible.
fn bar(left: Int, right: Int, y: Int, fill: Str) -> Html {
  "<rect x='{left}' y='{y - 4}' width='{max(right - left, 3)}' height='8' fill='{fill}'/>"
}

fn shade(left: Int, right: Int, top: Int, height: Int) -> Html {
  "<rect x='{left}' y='{top}' width='{max(right - left, 3)}' height='{height}' fill='{closed_color}' fill-opacity='0.15'/>"
}

fn hazard_ring(x: Int, y: Int) -> Html {
  "<circle cx='{x}' cy='{y}' r='5' fill='#ffffff' stroke='{missed_color}' stroke-width='2'/>"
}
