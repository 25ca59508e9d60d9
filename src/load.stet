// Seeded hourly loads, and the calls that they generate. This module knows nothing of trunk groups,
// so a reservation can't change which calls a seed offers.
import json { Json }
import random
import ./errors { invalid }
import ./network { Name }
import ./run { hour_ms, max_hours }

const max_calls_per_hour = 1_000_000
const max_calls = 50_000_000

type CallRate = Int where 0 <= it <= max_calls_per_hour
type CallRates = List<CallRate> where 1 <= it.size <= max_hours, "must have 1 to 744 hours"
type HoldSeconds = Int where 1 <= it <= 86_400

// The traffic to one destination. Its load in erlangs is calls per hour times the hold in hours.
pub data Demand is Json {
  destination: Name,
  calls_per_hour: CallRates,
  mean_hold_seconds: HoldSeconds,
}

type Demands = List<Demand> where 1 <= it.size <= 1_000, "must have 1 to 1000 entries"
type WarmUpHours = Int where 0 <= it < max_hours

// A warm-up is played first, at each demand's first rate, and isn't counted.
pub data Load is Json { seed: Int, demands: Demands, warm_up_hours: WarmUpHours = 0 }

// `demand` is a position in the load's list. Times are in milliseconds since the load began, with
// its warm-up.
pub data Arrival { demand: Size, at_ms: Int, ends_ms: Int }

// The hours that are counted, after the warm-up.
pub fn Load.hours(self) -> Size { @demands[0].calls_per_hour.size }

// Fails with a 400 that names the field at fault, unless this load can be generated.
pub fn Load.check(self) {
  for i, demand in @demands {
    if demand.calls_per_hour.size != @hours() {
      fail invalid("demands[{i}].calls_per_hour", "must have as many hours as the first demand")
    }
  }

  if @warm_up_hours + @hours() > max_hours {
    fail invalid("warm_up_hours", "can't take the load past {max_hours} hours")
  }

  var calls = @warm_up_hours * @demands.sum(demand => Int(demand.calls_per_hour[0]))
  for hour in 0..@hours() {
    in_hour = @demands.sum(demand => Int(demand.calls_per_hour[hour]))
    if in_hour > max_calls_per_hour {
      fail invalid("demands", "must have at most {max_calls_per_hour} calls in hour {hour}")
    }

    calls += in_hour
  }

  if calls > max_calls {
    fail invalid("demands", "must have at most {max_calls} calls in all")
  }
}

// Returns an hour's calls in order of time: Poisson arrivals, with exponential holding times. The
// warm-up's first hour is 0 here, so the first that's counted is `warm_up_hours`.
//
// Planners keep seeds to replay them, so don't change what's drawn here, or in what order.
pub fn Load.arrivals_in(self, hour: Size) -> List<Arrival> {
  listed_hour = if hour < @warm_up_hours { 0 } else { hour - @warm_up_hours }
  var rate = 0, running_rates = List<Int>(), arrivals = List<Arrival>()
  for demand in @demands {
    rate += demand.calls_per_hour[listed_hour]
    running_rates.push(rate)
  }

  if rate == 0 { return arrivals }

  // The demands together are one Poisson stream, which each call leaves in proportion to its rate.
  var rng = random.stream(@seed, hour), elapsed_ms = 0.0
  loop {
    elapsed_ms += exponential(edit rng, F64(hour_ms) / F64(rate))
    if elapsed_ms >= F64(hour_ms) { return arrivals }

    ticket = rng.below(rate)
    demand = running_rates.partition_point(running => running <= ticket)
    hold_ms = exponential(edit rng, F64(@demands[demand].mean_hold_seconds) * 1000.0)
    arrivals.push(Arrival {
      demand,
      at_ms: time_in(hour, elapsed_ms),
      ends_ms: time_in(hour, elapsed_ms + hold_ms),
    })
  }
}

fn exponential(edit rng: random.Rng, mean: F64) -> F64 { -mean * (1.0 - rng.float()).ln() }

fn time_in(hour: Size, elapsed_ms: F64) -> Int {
  hour * hour_ms + (elapsed_ms.floor().to_int() else panic("a draw is under 37 times its mean"))
}
