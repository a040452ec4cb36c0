// What a list of news says, for claims to use. Each answer is none if the news doesn't say.
import ./traffic { Bulletin, Closure, News, PilotId, Ship, ShipId }
import ./units { Height, Minute }

pub spec fn latest_surge(heard: [News]) -> Height? {
  last = try heard.last()
  if last is :surge(height) { height } else { latest_surge(heard[..heard.size - 1]) }
}

pub spec fn latest_ready(heard: [News], id: ShipId) -> Minute? {
  match try heard.last() {
    :arrival(ship, ready) if ship.id == id => ready
    :delay(ship, ready) if ship == id => ready
    else => latest_ready(heard[..heard.size - 1], id)
  }
}

pub spec fn latest_duty(heard: [News], id: PilotId) -> Bool? {
  match try heard.last() {
    :duty(pilot, is_on) if pilot == id => is_on
    else => latest_duty(heard[..heard.size - 1], id)
  }
}

// Whether the last word on a closure was its `close`, and not an `open`.
pub spec fn latest_standing(heard: [News], closure: Closure) -> Bool? {
  match try heard.last() {
    :close(announced) if announced == closure => true
    :open(id) if id == closure.id => false
    else => latest_standing(heard[..heard.size - 1], closure)
  }
}

pub spec fn arrivals(heard: [News]) -> [Ship] {
  heard.filter_map(news => if news is :arrival(ship, _) { ship } else { none })
}

pub spec fn news_in(bulletins: [Bulletin]) -> [News] {
  bulletins.flat_map(bulletin => bulletin.news)
}
