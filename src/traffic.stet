// How many aircraft are booked at each source and fire, minute by minute.
import bitset { BitSet }
import ./clock { Minute, Span, minutes_per_day }
import ./flight { Flight, Place }
import ./rules { crowd_at, is_assigned }
import ./scenario { AircraftLimit, Scenario }

// `full` and `free` repeat what `booked` says, so that a search can skip many minutes at once.
pub type Airspace {
  pub readonly limit: AircraftLimit,
  booked: List<u8>,
  full: BitSet,
  free: BitSet,
}
  claim @booked.size == minutes_per_day
  claim every minute, count in @booked { @full.has(minute) == (count >= @limit) }

pub spec fn Airspace.count(self, minute: Int) -> Int { @booked.get(minute) else 0 }

// There's room for one more in each of these minutes.
pub spec fn Airspace.is_clear(self, from: Int, until: Int) -> Bool {
  every minute in from..until { @count(minute) < @limit }
}

// It has this place's limit, and has counted each of these flights.
spec fn Airspace.tracks(self, flights: [Flight], place: Place, limit: Int) -> Bool {
  @limit == limit and every minute: Int { @count(minute) >= crowd_at(flights, place, minute) }
}

fn Airspace.new(limit: AircraftLimit) -> Airspace {
  Airspace {
    limit,
    booked: List.filled(minutes_per_day, u8(0)),
    full: BitSet.new(),
    free: BitSet.new().complement(minutes_per_day),
  }
}

pub fn Airspace.book(edit self, span: Span) {
  claim @limit == old @limit
  claim every minute: Int {
    @count(minute) == (old self).count(minute) + Int(span.has(minute))
  }

  for minute in span.from..span.until {
    @booked[minute] += 1
    if @booked[minute] == @limit {
      @full.add(minute)
      @free.remove(minute)
    }
  }
}

// These two return the end of the day if there's no such minute.
pub fn Airspace.next_free(self, from: Int) -> Size { @free.first_from(from) else minutes_per_day }

pub fn Airspace.next_full(self, from: Int) -> Size {
  claim @is_clear(from, result)

  @full.first_from(from) else minutes_per_day
}

// A stay of this many minutes can't begin from `from` until the minute that's returned.
pub fn Airspace.next_chance(self, from: Int, minutes: Int) -> Int {
  full = @next_full(from)
  if full < from + minutes { @next_free(full) } else { from }
}

fn Airspace.has_room(self, span: Span) -> Bool { @next_full(span.from) >= span.until }

pub data Traffic { sources: List<Airspace>, fires: List<Airspace> }

pub spec fn Traffic.tracks(self, scenario: Scenario, flights: [Flight]) -> Bool {
  @sources.size == scenario.sources.size
    and @fires.size == scenario.fires.size
    and (every i, it in @sources { it.tracks(flights, :source(i), scenario.sources[i].limit) })
    and every i, it in @fires { it.tracks(flights, :fire(i), scenario.fires[i].limit) }
}

// Wherever the flight counts against a limit, there's room for one more.
pub spec fn Traffic.can_take(self, flight: Flight) -> Bool {
  every minute: Int {
    (every i, it in @sources {
      not is_assigned(flight, :source(i), minute) or it.count(minute) < it.limit
    })
      and every i, it in @fires {
        not is_assigned(flight, :fire(i), minute) or it.count(minute) < it.limit
      }
  }
}

// It's `before` with this flight counted too.
pub spec fn Traffic.has_added(self, before: Traffic, flight: Flight) -> Bool {
  @sources.size == before.sources.size
    and @fires.size == before.fires.size
    and (every i, it in @sources { it.has_added(before.sources[i], flight, :source(i)) })
    and every i, it in @fires { it.has_added(before.fires[i], flight, :fire(i)) }
}

pub spec fn Airspace.has_added(self, before: Airspace, flight: Flight, place: Place) -> Bool {
  @limit == before.limit and every minute: Int {
    @count(minute) >= before.count(minute) + Int(is_assigned(flight, place, minute))
  }
}

pub proof fn tracks_one_more(
  scenario: Scenario,
  before: Traffic,
  after: Traffic,
  flights: [Flight],
  flight: Flight,
) {
  require before.tracks(scenario, flights) and after.has_added(before, flight)
  claim after.tracks(scenario, flights + [flight])
}

pub proof fn limits_hold_with_one_more(
  scenario: Scenario,
  traffic: Traffic,
  flights: [Flight],
  flight: Flight,
) {
  require traffic.tracks(scenario, flights) and traffic.can_take(flight)
  require rules.keeps_limits(scenario, flights)
  claim rules.keeps_limits(scenario, flights + [flight])
}

pub fn Traffic.new(scenario: Scenario, flights: [Flight]) -> Traffic {
  claim result.tracks(scenario, flights)

  var traffic = Traffic {
    sources: scenario.sources.map(source => Airspace(source.limit)),
    fires: scenario.fires.map(fire => Airspace(fire.limit)),
  }

  for done, flight in flights {
    spec before = traffic
    traffic.add(flight)
    proof tracks_one_more(scenario, before, traffic, flights[..done], flight)
  }

  traffic
}

fn Traffic.add(edit self, flight: Flight) {
  claim @has_added(old self, flight)

  (fires, sources) = (flight.fires(), flight.sources())
  for done, fire in fires {
    invariant every i, it in @fires {
      it.limit == (old @fires)[i].limit and every minute: Int {
        it.count(minute)
          >= (old @fires)[i].count(minute)
            + Int(fires[..done].has(i) and is_assigned(flight, :fire(i), minute))
      }
    }

    @fires[fire].book(flight.span_at(:fire(fire)))
  }

  for done, source in sources {
    invariant every i, it in @sources {
      it.limit == (old @sources)[i].limit and every minute: Int {
        it.count(minute)
          >= (old @sources)[i].count(minute)
            + Int(sources[..done].has(i) and is_assigned(flight, :source(i), minute))
      }
    }

    @sources[source].book(flight.span_at(:source(source)))
  }
}

pub fn Traffic.has_room_for(self, flight: Flight) -> Bool {
  claim if result { @can_take(flight) }

  flight.fires().all(fire => @fires[fire].has_room(flight.span_at(:fire(fire))))
    and flight.sources().all(source => @sources[source].has_room(flight.span_at(:source(source))))
}

test "a place is full only while its limit is reached" {
  var airspace = Airspace(2)
  airspace.book(Span { from: 10, until: 30 })
  expect airspace.next_full(0) == minutes_per_day

  airspace.book(Span { from: 20, until: 40 })
  expect airspace.next_full(0) == 20
    and airspace.next_free(20) == 30
    and airspace.next_free(19) == 19
}

test "a stay that doesn't fit before a place is full has to wait until it's free again" {
  var airspace = Airspace(1)
  airspace.book(Span { from: 20, until: 30 })
  expect airspace.next_chance(15, 5) == 15
  expect airspace.next_chance(each(16..30), 5) == 30
}
