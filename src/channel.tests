import ./samples { usual_rules }

fn ship(id: Int, from: End, minutes: Span = 30) -> Ship { Ship { id, from, draft: 5, minutes } }

// Ships 0 to 3 are ready, pilots 0 and 1 are at sea, and pilot 2 is in the harbor. The water is too
// low only at minute 500.
fn open_channel() -> Channel {
  water = Water { start: 0, depths: List.filled_by(1000, at => if at == 500 { 5.99 } else { 6 }) }
  var channel = Channel(usual_rules, water, [:sea, :sea, :harbor])
  for id in 0..4 { _ = channel.hear([:arrival(ship(id, :sea), 0)]) }
  for id in 0..3 { _ = channel.hear([:duty(id, true)]) }
  channel
}

fn Channel.book(edit self, which: Ship, enters: Minute) -> Passage {
  passage = @offer(which, enters) else panic("the test expects this turn to be free")
  @clear(passage)
  passage
}

fn Channel.refused(self, which: Ship, from: Int, to: Int) -> (Int, Int)? {
  minutes = List.filled_by(to - from, i => from + i).filter(at => @offer(which, at) is none)
  (try minutes.first(), try minutes.last())
}

test "a ship keeps clear of opposing traffic, and a headway from its own" {
  var channel = open_channel()
  _ = channel.book(ship(0, :sea), 100)
  expect channel.refused(ship(1, :harbor), 0, 300) == (61, 139)
  expect channel.refused(ship(1, :sea), 0, 300) == (91, 109)
  expect channel.refused(ship(1, :sea, minutes: 10), 0, 300) == (91, 129)
  expect channel.refused(ship(1, :sea, minutes: 50), 0, 300) == (71, 109)
}

test "a ship that has entered still holds the channel, and no turn is in the past" {
  var channel = open_channel()
  first = channel.book(ship(0, :sea), 100)
  channel.advance(100)
  expect channel.sailed == []
  channel.advance(101)
  expect channel.sailed == [first] and channel.cleared == []
  expect channel.refused(ship(1, :harbor), 0, 300) == (0, 139)
}

test "one shallow minute rules out every passage that includes it" {
  expect open_channel().refused(ship(0, :sea), 0, 900) == (470, 500)
}

test "a ship that hasn't arrived gets no turn" {
  expect open_channel().offer(ship(9, :sea), 0) is none
}

test "a pilot at the ship's end is preferred" {
  expect open_channel().offer(ship(0, :harbor), 100)?.pilot == 2
}

test "a pilot isn't taken to the wrong end for a ship that's already cleared" {
  var channel = open_channel()
  expect channel.book(ship(0, :harbor), 60).pilot == 2
  expect channel.offer(ship(1, :harbor), 0) is none
  expect channel.offer(ship(1, :harbor), 50)?.pilot == 0
}

test "news that leaves a passage safe doesn't touch it" {
  var channel = open_channel()
  turn = channel.book(ship(0, :sea), 100)
  news: List<News> = each([:delay(0, 100)], [:duty(1, false)], [:surge(-1), :surge(0)])
  expect channel.hear(news) == [] and channel.cleared == [turn]
}

test "an unsafe turn is withdrawn with its reason" {
  var channel = open_channel()
  turn = channel.book(ship(0, :sea), 100)
  (news, reason) = each(
    (News.delay(0, 101), Obstacle.not_ready),
    (News.surge(-0.01), Obstacle.too_shallow),
    (News.duty(0, false), Obstacle.no_pilot),
  )
  expect channel.hear([news]) == [Withdrawal { at: 0, turn, reason }] and channel.cleared == []
}

test "a delay strands the pilot's next ship only if it's too late for the launch" {
  var channel = open_channel()
  _ = channel.hear([:duty(1, false), :duty(2, false)])
  _ = channel.book(ship(0, :sea), 100)
  _ = channel.book(ship(1, :harbor), 140)
  heard_at = each(90, 91)
  channel.advance(heard_at)
  expected: List<Obstacle> = if heard_at == 90 { [:not_ready] } else { [:not_ready, :no_pilot] }
  expect channel.hear([:delay(0, 300)]).map(withdrawal => withdrawal.reason) == expected
}
