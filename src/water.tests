// These tests call the real C code.
import random
import ./samples { random_tides }
import ./tides { Tide }
import ./units { Span }

fn one_tide() -> Water {
  Water.from_table(
    [Tide { at: 100, height: 0 }, Tide { at: 460, height: 3.6 }, Tide { at: 820, height: 0 }],
    10,
  )
}

test "the tide rises and falls by the rule of twelfths" {
  water = one_tide()
  expect water.start == 100 and water.end() == 821
  hourly: List<Meters> = [10, 10.3, 10.9, 11.8, 12.7, 13.3, 13.6]
  for hour, depth in hourly {
    expect water.depths[hour * 60] == depth and water.depths[720 - hour * 60] == depth
  }
}

test "a depth is rounded down, on the flood and on the ebb" {
  water = one_tide()
  expect water.depths[3] == 10.01 and water.depths[717] == 10.01
}

test "the water moves one way from each tide to the next" (
  from: Height,
  to: Height,
  period: Span,
  charted: Depth,
) {
  depths =
    OldHarbor.depths([Tide { at: 0, height: from }, Tide { at: period, height: to }], charted)
  expect depths.size == period + 1
  expect depths[0] == charted + from and depths[period] == charted + to
  expect depths.is_sorted() or depths.reversed().is_sorted()
  for minute, depth in depths {
    expect depth
      == charted
        + plain_height(Tide { at: 0, height: from }, Tide { at: period, height: to }, minute)
  }
}

// The rule of twelfths, as the sum of the water that has moved in each sixth of the tide so far.
fn plain_height(from: Tide, to: Tide, minute: Int) -> Meters {
  period = to.at - from.at
  var moved = 0
  for sixth, twelfths in [1, 2, 3, 3, 2, 1] {
    moved += twelfths * (6 * (minute - from.at) - sixth * period).clamp(0, period)
  }

  from.height + Meters.units(((to.height - from.height).units * moved).floor_div(12 * period))
}

test "every minute of an uneven table follows the rule of twelfths" (seed: u64, charted: Depth) {
  var rng = random.new(seed)
  tides = random_tides(edit rng)
  water = Water.from_table(tides, charted)
  expect water.start == tides[0].at and water.end() == tides[tides.size - 1].at + 1
  for i in 1..tides.size {
    for minute in tides[i - 1].at..=tides[i].at {
      expect water.depths[minute - water.start]
        == charted + plain_height(tides[i - 1], tides[i], minute)
    }
  }
}

test "the water has to be deep in both the first minute and the last" {
  water = one_tide()
  expect water.is_deep(12.7, 340, 580)
  expect not water.is_deep(12.7, 339, 580) and not water.is_deep(12.7, 340, 581)
}

test "the water has to be deep partway through a passage, with any surge added" {
  water = Water { start: 0, depths: [9, 8, 9] }
  expect not water.is_deep(9, 0, 2)
  expect Water { ..water, surge: 1 }.is_deep(9, 0, 2)
  expect not Water { ..water, surge: -0.01 }.is_deep(8, 0, 2)
}

test "no depth is assumed outside the table" {
  water = one_tide()
  expect water.is_deep(1, 100, 820)
  expect not water.is_deep(1, 99, 200) and not water.is_deep(1, 700, 821)
}
