// Shares out the pilots again, so that a ship that has lost its own can still keep its turn.
//
// A passage gets its pilot from one source: a pilot who is ashore, or an earlier passage that lands
// one. Each source serves one passage, so this is a bipartite matching, found by augmenting paths.
import ./conditions { Conditions }
import ./pilots { Position }
import ./traffic { Passage, PilotId, Ship, times_in }
import ./units { Span }

type Origin = ashore(PilotId) | landed_by(Size)

// `serves` and `landed_by` are places in the plan.
type Source { origin: Origin, position: Position, serves: Size? = none }

// Returns `cleared` and `extra` as one plan in which every ship has a pilot, if there is one.
pub fn staff(conditions: Conditions, cleared: [Passage], extra: [Passage]) -> List<Passage>? {
  claim if result is some(staffed) {
    every ship: Ship {
      times_in(staffed, ship) == times_in(cleared, ship) + times_in(extra, ship)
    }
  }

  var plan = (cleared + extra).sorted_by(passage => passage.enters)
  var sources = List<Source>()

  // Start from the pilots' present jobs, so that those only change where they have to.
  for id, pilot in conditions.pilots {
    if not pilot.is_on_duty { continue }
    sources.push(Source { origin: :ashore(id), position: pilot.position })
    for place, passage in plan {
      if passage.pilot != id or extra.has(passage) { continue }
      sources[sources.size - 1].serves = place
      sources.push(Source { origin: :landed_by(place), position: Position.after(passage) })
    }
  }

  unserved = extra.map(passage => plan.find(passage) else panic("the plan has every extra passage"))
  for place in unserved {
    sources.push(Source { origin: :landed_by(place), position: Position.after(plan[place]) })
  }

  for place in unserved {
    var tried = Set<Size>()
    if not serve(edit sources, edit tried, plan, place, conditions.rules.launch) { return none }
  }

  for place in 0..plan.size {
    source = sources.first_where(each => each.serves == place) else panic("every passage is served")
    plan[place].pilot = match source.origin {
      :ashore(id) => id
      :landed_by(earlier) => plan[earlier].pilot
    }
  }

  plan
}

// Finds a source for one passage: a spare one, or else one whose passage can be served by another.
fn serve(
  edit sources: List<Source>,
  edit tried: Set<Size>,
  plan: [Passage],
  place: Size,
  launch: Span,
) -> Bool {
  for edit source in sources {
    if source.serves is none and source.position.can_meet(plan[place], launch) {
      source.serves = place
      return true
    }
  }

  for index in 0..sources.size {
    other = sources[index].serves else continue
    if not sources[index].position.can_meet(plan[place], launch) or tried.has(index) { continue }
    tried.add(index)
    if serve(edit sources, edit tried, plan, other, launch) {
      sources[index].serves = place
      return true
    }
  }

  false
}
