// What can be asked of the fleet at each minute, by arithmetic alone. It leaves out the limits and
// the claimed timetables, so it only guides the search, and the gap report never reads it.
import bitset { BitSet }
import ./clock { Minute, minutes_per_day }
import ./draft { Chart, earliest_takeoff }
import ./flight { Flight }
import ./scenario { Fire, Scenario }

// The minutes of one fire.
pub data Outlook {
  coverable: BitSet,    // Some aircraft could have arrived, and needn't have left.
  sustainable: BitSet,  // There are enough of those to keep the pace, even while some refuel.
}

// One aircraft's day at one fire. It would take `fleet_needed` such aircraft to keep the pace.
data Shift { fire: Size, from: Int, until: Int, fleet_needed: F64 }

pub fn of_fires(scenario: Scenario, chart: Chart, now: Minute, claimed: [Flight]) -> List<Outlook> {
  // By fire and minute, the share of the pace that the fleet provides for.
  var shares = List.filled(scenario.fires.size, List.filled(minutes_per_day, 0.0))
  for index, aircraft in scenario.aircraft {
    base = claimed.last_where(flight => flight.aircraft == index)?.to_base else aircraft.base
    var shifts = List<Shift>(), needed = List.filled(minutes_per_day, 0.0)
    for fire_index, fire in scenario.fires {
      shift = find_shift(scenario, chart, now, index, base, fire_index) else continue
      for minute in fire.starts..fire.ends { needed[minute] += shift.fleet_needed }
      shifts.push(shift)
    }

    // The aircraft's time is divided so that each fire within its reach gets the same share.
    for shift in shifts {
      for minute in shift.from..shift.until { shares[shift.fire][minute] += 1.0 / needed[minute] }
    }
  }

  shares.map(by_minute => {
    var outlook = Outlook { coverable: BitSet.new(), sustainable: BitSet.new() }
    for minute, share in by_minute {
      if share > 0.0 { outlook.coverable.add(minute) }
      if share >= 1.0 { outlook.sustainable.add(minute) }
    }

    outlook
  })
}

// Goes by the shortest circuit that the aircraft has the fuel for, starting from `base`.
fn find_shift(
  scenario: Scenario,
  chart: Chart,
  now: Minute,
  index: Size,
  base: Size,
  fire: Size,
) -> Shift? {
  (aircraft, approach) = (scenario.aircraft[index], chart.approaches[fire][index])
  Fire { pace, starts, ends, .. } = scenario.fires[fire]
  for circuit in approach.circuits {
    to_first_drop = chart.minutes_to_first_drop(aircraft, base, circuit)
    transit = to_first_drop + approach.minutes_to_base
    spare_fuel = aircraft.endurance_minutes - scenario.reserve_minutes - transit
    if spare_fuel < 0 { continue }

    period = circuit.period()
    first_to_last_drop = spare_fuel / period * period
    covered = first_to_last_drop + max(period, pace)
    cycle = first_to_last_drop + transit + aircraft.refuel_minutes
    lands_by = min(aircraft.duty_ends, scenario.sunset) - scenario.reserve_minutes
    return Shift {
      fire,
      from: max(starts, earliest_takeoff(aircraft, scenario, now) + to_first_drop),
      until: min(ends, lands_by - approach.minutes_to_base + 1),
      fleet_needed: F64(period.ceil_div(pace) * cycle) / F64(covered),
    }
  }

  none
}
