// Why a draft's flights are safe. It only books a sortie that `fits` the fleet and the traffic, and
// those two account for every flight so far. No tactic or demand comes into it.
part of draft

// It has circuits only if it can fly them, and then land at a base that suits it.
spec fn Approach.is_for(self, scenario: Scenario, aircraft: Aircraft, fire: Fire) -> Bool {
  every circuit in @circuits {
    circuit.suits(scenario, aircraft, fire)
      and scenario.bases.get(@to_base) is some(base)
      and base.suits.has(aircraft.kind)
      and geography.can_fly(aircraft.speed, fire.position, base.position, @minutes_to_base)
  }
}

pub spec fn Chart.is_for(self, scenario: Scenario) -> Bool {
  @approaches.size == scenario.fires.size
    and @base_to_source.size == scenario.bases.size
    and (every f, row in @approaches {
      row.size == scenario.aircraft.size
        and every a, it in row { it.is_for(scenario, scenario.aircraft[a], scenario.fires[f]) }
    })
    and every b, row in @base_to_source {
      row.size == scenario.sources.size and every s, meters in row {
        meters == scenario.bases[b].position.meters_to(scenario.sources[s].position)
      }
    }
}

// It could be flown if it were the only flight of the day.
spec fn Sortie.is_sound(self, scenario: Scenario, chart: Chart) -> Bool {
  aircraft = scenario.aircraft.get(@aircraft) else return false
  fire = scenario.fires.get(@fire) else return false
  base = scenario.bases.get(@from_base) else return false
  source = scenario.sources.get(@run.circuit.source) else return false
  approach = chart.approach_of(self) else return false
  reserve_ends = @run.ends() + approach.minutes_to_base + scenario.reserve_minutes
  @run.count > 0
    and approach.circuits.has(@run.circuit)
    and approach.is_for(scenario, aircraft, fire)
    and geography.can_fly(
      aircraft.speed,
      base.position,
      source.position,
      @run.starts() - @takes_off,
    )
    and reserve_ends <= @takes_off + aircraft.endurance_minutes
    and reserve_ends <= aircraft.duty_ends
    and reserve_ends <= scenario.sunset
}

spec fn Chart.approach_of(self, sortie: Sortie) -> Approach? {
  row = @approaches.get(sortie.fire) else return none
  row.get(sortie.aircraft)
}

spec fn Sortie.fits(self, fleet: [Readiness], traffic: Traffic) -> Bool {
  ready = fleet.get(@aircraft) else return false
  at_source = traffic.sources.get(@run.circuit.source) else return false
  at_fire = traffic.fires.get(@fire) else return false
  @from_base == ready.base and @takes_off >= ready.at and @run.has_room(at_source, at_fire)
}

spec fn Draft.can_book(self, sortie: Sortie) -> Bool {
  sortie.is_sound(@scenario, @chart) and sortie.fits(@fleet, @traffic)
}

spec fn Sortie.is_written_as(self, chart: Chart, flight: Flight) -> Bool {
  approach = chart.approach_of(self) else return false
  flight.aircraft == @aircraft
    and flight.fire == @fire
    and flight.from_base == @from_base
    and flight.takes_off == @takes_off
    and @run.has_stops(@fire, flight.stops)
    and flight.to_base == approach.to_base
    and flight.lands == @run.ends() + approach.minutes_to_base
}

spec fn are_written_as(chart: Chart, sorties: [Sortie], flights: [Flight]) -> Bool {
  flights.size == sorties.size and every i, it in sorties { it.is_written_as(chart, flights[i]) }
}

// Each aircraft is where these flights leave it, and isn't ready too soon.
spec fn is_ready_after(scenario: Scenario, fleet: [Readiness], flights: [Flight]) -> Bool {
  fleet.size == scenario.aircraft.size and every index, ready in fleet {
    aircraft = scenario.aircraft[index]
    ready.base == rules.base_after(flights, index, aircraft.base)
      and ready.at >= scenario.sunrise
      and ready.at >= aircraft.duty_starts
      and every it in flights {
        it.aircraft != index or it.lands + aircraft.refuel_minutes <= ready.at
      }
  }
}

spec fn accounts_for(
  scenario: Scenario,
  fleet: [Readiness],
  traffic: Traffic,
  claimed: [Flight],
  new: [Flight],
) -> Bool {
  opaque
  is_ready_after(scenario, fleet, claimed + new)
    and traffic.tracks(scenario, claimed + new)
    and rules.can_join(scenario, claimed, new)
}

spec fn Sortie.is_at_source(self, source: Int, minute: Int) -> Bool {
  source == @run.circuit.source and @run.starts() <= minute < @run.ends() - 1 - @run.circuit.leg
}

spec fn Sortie.is_at_fire(self, fire: Int, minute: Int) -> Bool {
  fire == @fire and @run.first_drop - 1 <= minute < @run.ends()
}

// The traffic after a sortie is booked.
spec fn Sortie.is_counted(self, before: Traffic, after: Traffic) -> Bool {
  after.sources.size == before.sources.size
    and after.fires.size == before.fires.size
    and (every i, it in after.sources {
      it.limit == before.sources[i].limit and every minute: Int {
        it.count(minute) == before.sources[i].count(minute) + Int(@is_at_source(i, minute))
      }
    })
    and every i, it in after.fires {
      it.limit == before.fires[i].limit and every minute: Int {
        it.count(minute) == before.fires[i].count(minute) + Int(@is_at_fire(i, minute))
      }
    }
}

// The fleet after a sortie is booked.
spec fn Sortie.is_awaited(
  self,
  scenario: Scenario,
  chart: Chart,
  before: [Readiness],
  after: [Readiness],
) -> Bool {
  aircraft = scenario.aircraft.get(@aircraft) else return false
  approach = chart.approach_of(self) else return false
  after.size == before.size and every i, ready in after {
    if i == @aircraft {
      ready.base == approach.to_base
        and ready.at == @run.ends() + approach.minutes_to_base + aircraft.refuel_minutes
    } else {
      ready == before[i]
    }
  }
}

proof fn sortie_is_safe_alone(scenario: Scenario, chart: Chart, sortie: Sortie, flight: Flight) {
  require sortie.is_sound(scenario, chart) and sortie.is_written_as(chart, flight)
  require flight.takes_off >= scenario.sunrise
  require scenario.aircraft.get(flight.aircraft) is some(it) and flight.takes_off >= it.duty_starts
  claim rules.is_flyable(scenario, flight)
  claim rules.uses_fit_water(scenario, flight)
  claim flight.takes_off <= flight.lands

  circuit.run_can_be_flown(scenario, flight, 0, sortie.run)
}

proof fn sortie_stays_in_its_spans(chart: Chart, sortie: Sortie, flight: Flight) {
  require sortie.is_written_as(chart, flight)
  claim every source: Size {
    every minute: Int {
      if rules.is_assigned(flight, :source(source), minute) { sortie.is_at_source(source, minute) }
    }
  }

  claim every fire: Size {
    every minute: Int {
      if rules.is_assigned(flight, :fire(fire), minute) { sortie.is_at_fire(fire, minute) }
    }
  }
}

proof fn booking_is_accounted_for(
  scenario: Scenario,
  chart: Chart,
  sortie: Sortie,
  flight: Flight,
  claimed: [Flight],
  new: [Flight],
  fleet: [Readiness],
  traffic: Traffic,
  fleet_after: [Readiness],
  traffic_after: Traffic,
) {
  require accounts_for(scenario, fleet, traffic, claimed, new)
  require sortie.is_sound(scenario, chart)
    and sortie.fits(fleet, traffic)
    and sortie.is_written_as(chart, flight)
  require sortie.is_counted(traffic, traffic_after)
    and sortie.is_awaited(scenario, chart, fleet, fleet_after)
  claim accounts_for(scenario, fleet_after, traffic_after, claimed, new + [flight])

  spec flights = claimed + new
  prove is_ready_after(scenario, fleet, flights) and traffic.tracks(scenario, flights)
  sortie_is_safe_alone(scenario, chart, sortie, flight)
  prove traffic.can_take(flight) and traffic_after.has_added(traffic, flight) by {
    sortie_stays_in_its_spans(chart, sortie, flight)
  }

  if rules.is_safe_plan(scenario, flights) {
    limits_hold_with_one_more(scenario, traffic, flights, flight)
  }
}
