fn demand(calls_per_hour: List<CallRate>, mean_hold_seconds: HoldSeconds = 180) -> Demand {
  Demand { destination: "york", calls_per_hour, mean_hold_seconds }
}

fn is_near(measured: Int, expected: Int) -> Bool {
  (measured - expected).abs() * 100 <= expected * 3
}

test "each demand gets its own rate and holding time, hour by hour" {
  load = Load {
    seed: 1,
    demands: [demand([20_000, 0, 0], 60), demand([0, 0, 0]), demand([40_000, 0, 10_000], 300)],
  }

  for hour in 0..3 {
    arrivals = load.arrivals_in(hour)
    for i, wanted in load.demands {
      own = arrivals.filter(arrival => arrival.demand == i)
      held_ms = own.sum(arrival => arrival.ends_ms - arrival.at_ms)
      expect is_near(own.size, wanted.calls_per_hour[hour])
      expect is_near(held_ms, own.size * wanted.mean_hold_seconds * 1000)
    }
  }
}

test "calls arrive in order, within their hour" (seed: Int, rate: u8) {
  arrivals = Load { seed, demands: [demand([1, rate]), demand([1, 3])] }.arrivals_in(1)
  expect arrivals.map(arrival => arrival.at_ms).is_sorted()
  expect arrivals.all(call => hour_ms <= call.at_ms < 2 * hour_ms and call.at_ms <= call.ends_ms)
}

test "a seed keeps giving the same calls, and other seeds and hours give others" {
  load = Load { seed: 7, demands: [demand([50, 50]), demand([50, 50])] }
  expect load.arrivals_in(1)[..2] == [
    Arrival { demand: 1, at_ms: 3_646_549, ends_ms: 3_782_555 },
    Arrival { demand: 1, at_ms: 3_654_921, ends_ms: 4_392_666 },
  ]

  times = load.arrivals_in(0).map(arrival => arrival.at_ms)
  expect times != Load { ..load, seed: 8 }.arrivals_in(0).map(arrival => arrival.at_ms)
  expect times != load.arrivals_in(1).map(arrival => arrival.at_ms - hour_ms)
}

// A replay draws its calls again, so any change to these numbers would spoil planners' comparisons.
test "a seed's calls stay the same from one release to the next" {
  demands = [demand([900, 0, 40], 30), demand([0, 0, 0]), demand([70, 0, 2_000], 86_400)]
  for (seed, expected) in [
    (0, (3_066, 258_760_553_497)),
    (-1, (2_984, 251_226_108_890)),
    (Int.max_value(), (3_152, 268_083_208_601)),
  ] {
    calls = [0, 1, 2].flat_map(hour => Load { seed, demands }.arrivals_in(hour))
    checksum = calls.sum(call => (call.demand + 1) * call.at_ms + call.ends_ms)
    expect (calls.size, checksum) == expected
  }
}

fn is_accepted(demands: List<Demand>, warm_up_hours: WarmUpHours = 0) -> Bool {
  Load { seed: 0, demands, warm_up_hours }.check() catch _ { return false }
  true
}

test "a load's demands cover the same hours, and stay within the limits" {
  expect not is_accepted([demand([1, 1]), demand([1])])
  expect not is_accepted([demand([1]), demand([1, 1])])
  expect is_accepted([demand([0, 999_999]), demand([5, 1])])
  expect not is_accepted([demand([0, 999_999]), demand([5, 2])])

  busy: List<CallRate> = List.filled(50, CallRate(1_000_000))
  expect is_accepted([demand(busy + [0])])
  expect not is_accepted([demand(busy + [1])])
}

test "a warm-up counts toward the limit on calls, at every demand's first rate" {
  expect is_accepted([demand([600_000, 0]), demand([400_000, 0])], 49)
  expect not is_accepted([demand([600_000, 0]), demand([400_000, 1])], 49)
  expect is_accepted([demand([0, 1_000_000])], 742)
}
