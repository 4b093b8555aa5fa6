// What can be asked of the fleet at each minute, by arithmetic alone. It leaves out the claimed
// timetables and other fires' traffic, so it only guides the search, and the gap report never reads
// it.
import bitset { BitSet }
import ./clock { Minute, minutes_per_day }
import ./draft { Chart, earliest_takeoff }
import ./flight { Flight }
import ./scenario { Fire, Scenario }

// What the fleet could do for one fire.
pub data Outlook {
  coverable: BitSet = BitSet.new(),    // Some aircraft could have arrived, and needn't have left.
  sustainable: BitSet = BitSet.new(),  // Enough could to keep the pace, even while some refuel.
  periods: List<Int> = [],             // of the aircraft's shortest circuits, the commonest first
}

// One aircraft's day at one fire. It could drop from `soonest`, and fly its shortest circuit from
// `from`. It would take `fleet_needed` such aircraft to keep the pace.
data Shift { fire: Size, soonest: Int, from: Int, until: Int, period: Int, fleet_needed: F64 }

pub fn of_fires(scenario: Scenario, chart: Chart, now: Minute, claimed: [Flight]) -> List<Outlook> {
  var outlooks = List.filled(scenario.fires.size, Outlook {})

  // By fire and minute, the share of the pace that the fleet provides for.
  var shares = List.filled(scenario.fires.size, List.filled(minutes_per_day, 0.0))
  for index, aircraft in scenario.aircraft {
    base = claimed.last_where(flight => flight.aircraft == index)?.to_base else aircraft.base
    var shifts = List<Shift>(), needed = List.filled(minutes_per_day, 0.0)
    for fire_index, fire in scenario.fires {
      shift = find_shift(scenario, chart, now, index, base, fire_index) else continue
      for minute in fire.starts..fire.ends { needed[minute] += shift.fleet_needed }
      _ = outlooks[fire_index].coverable.add_range(shift.soonest, shift.until)
      outlooks[fire_index].periods.push(shift.period)
      shifts.push(shift)
    }

    // The aircraft's time is divided so that each fire within its reach gets the same share.
    for shift in shifts {
      for minute in shift.from..shift.until { shares[shift.fire][minute] += 1.0 / needed[minute] }
    }
  }

  for fire, by_minute in shares {
    outlooks[fire].periods = commonest_first(outlooks[fire].periods)
    for minute, share in by_minute {
      if share >= 1.0 { outlooks[fire].sustainable.add(minute) }
    }
  }

  outlooks
}

fn commonest_first(periods: [Int]) -> List<Int> {
  Set.of(periods).keys().sorted_by(period => (-periods.count(it => it == period), period))
}

expect commonest_first([10, 8, 12, 12, 8, 12, 6]) == [12, 8, 6, 10]

// Returns none if the aircraft, starting from `base`, hasn't the fuel or the time for a drop there.
fn find_shift(
  scenario: Scenario,
  chart: Chart,
  now: Minute,
  index: Size,
  base: Size,
  fire: Size,
) -> Shift? {
  (aircraft, approach) = (scenario.aircraft[index], chart.approaches[fire][index])
  fuel = aircraft.endurance_minutes - scenario.reserve_minutes - approach.minutes_to_base
  circuits = approach.circuits.filter(it => chart.minutes_to_first_drop(aircraft, base, it) <= fuel)
  soonest = try circuits.map(it => chart.minutes_to_first_drop(aircraft, base, it)).min()

  Fire { pace, limit, starts, ends, .. } = scenario.fires[fire]
  (circuit, period) = (circuits[0], circuits[0].period())
  to_first_drop = chart.minutes_to_first_drop(aircraft, base, circuit)
  turnaround = approach.minutes_to_base + aircraft.refuel_minutes + to_first_drop
  on_station = period.ceil_div(pace)
  fleet_needed = if on_station <= min(limit, scenario.sources[circuit.source].limit) {
    working = (fuel - to_first_drop) / period * period
    F64(on_station * (working + turnaround)) / F64(working + max(period, pace))
  } else {
    F64(turnaround) / F64(pace)  // There's room only for flights of a single drop.
  }

  takes_off = earliest_takeoff(aircraft, scenario, now)
  lands_by = min(aircraft.duty_ends, scenario.sunset) - scenario.reserve_minutes
  until = min(ends, lands_by - approach.minutes_to_base + 1)
  if takes_off + soonest >= until { return none }

  Shift {
    fire,
    soonest: takes_off + soonest,
    from: max(starts, takes_off + to_first_drop),
    until,
    period,
    fleet_needed,
  }
}
