import runtime
import sim
import tasks

fn shown(billionths: i128) -> Text { "{Precise { billionths }}" }

test shown {
  0               => "0"
  10_000_000_000  => "10"
  12_500_000_000  => "12.5"
  33_333_333_333  => "33.333333333"
  1               => "0.000000001"
  -500_000_000    => "-0.5"
  -20_050_000_000 => "-20.05"
}

expect shown(i128.min_value()) == "-170141183460469231731687303715.884105728"

test "the charges are kept apart" {
  costs = Costs { usage: 1, standing: 20, peak: 300 }
  expect Charge.all.map(charge => costs.of(charge)) == [1, 20, 300]
  expect costs.sum() == 321

  precise = from_billionths(1, 20, 300).plus(from_billionths(2, 40, 600))
  expect Charge.all.map(charge => precise.of(charge).billionths) == [3, 60, 900]
  expect precise.sum().billionths == 963
}

test "a sum of costs that a caller built panics only if it doesn't fit" {
  costs = Costs { usage: Int.max_value(), standing: 1, peak: -1 }
  expect costs.sum() == Int.max_value()

  sim.allow_panics(1)
  expect tasks.isolated(() => Costs { ..costs, peak: 0 }.sum()) fails tasks.StopReport(_)
  expect runtime.last_stop()?.message == "the costs' sum doesn't fit in an Int"
}

test "a precise sum panics if either of its additions overflows" {
  most = i128.max_value()
  expect from_billionths(most, -1, 1).sum().billionths == most

  sim.allow_panics(1)
  costs = each(from_billionths(most, 1, -1), from_billionths(most, 0, 1))
  expect tasks.isolated(() => costs.sum()) fails tasks.StopReport(_)
  expect runtime.last_stop()?.message == "the billionths don't fit in an i128"
}
