import ./models { can_be_staffed }
import ./pilots { Pilot }
import ./samples { usual_rules }
import ./traffic { End, Ship }
import ./water { Water }

type Slack = Int where 0 <= it <= 5
type Job { from: End, slack: Slack }

test "pilots are found whenever trying every way finds them" (
  posts: [(End, Bool); 3],
  jobs: [Job; 5],
) {
  var conditions = Conditions {
    rules: usual_rules,
    water: Water { start: 0, depths: List.filled(500, 10) },
    pilots: posts.map(post => Pilot(post.0)),
  }

  for id, (_, is_on) in posts { conditions.learn(:duty(id, is_on)) }

  var cleared = List<Passage>(), extra = List<Passage>(), enters = 0
  for id, job in jobs {
    enters += 10 + job.slack * 10
    passage = Passage {
      ship: Ship { id, from: job.from, draft: 5, minutes: 20 },
      enters,
      pilot: id % 3,
    }

    conditions.learn(:arrival(passage.ship, 0))
    if conditions.has_pilot(passage, cleared) { cleared.push(passage) } else { extra.push(passage) }
  }

  wanted = (cleared + extra).sorted_by(passage => passage.enters)
  match staff(conditions, cleared, extra) {
    some(plan) => {
      expect conditions.allow(plan)
      expect plan.map(each => (each.ship, each.enters))
        == wanted.map(each => (each.ship, each.enters))
    }
    none => expect not can_be_staffed(conditions, wanted)
  }
}
