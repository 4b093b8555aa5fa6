// How many aircraft are booked at each source and fire, minute by minute.
import bitset { BitSet }
import ./clock { Minute, Span, minutes_per_day }
import ./flight { Flight }
import ./scenario { AircraftLimit, Scenario }

// `full` and `free` repeat what `booked` says, so that a search can skip many minutes at once.
pub type Airspace { limit: AircraftLimit, booked: List<u8>, full: BitSet, free: BitSet }

fn Airspace.new(limit: AircraftLimit) -> Airspace {
  Airspace {
    limit,
    booked: List.filled(minutes_per_day, u8(0)),
    full: BitSet.new(),
    free: BitSet.new().complement(minutes_per_day),
  }
}

pub fn Airspace.book(edit self, span: Span) {
  for minute in span.from..span.until {
    @booked[minute] += 1
    if @booked[minute] == @limit {
      @full.add(minute)
      @free.remove(minute)
    }
  }
}

// These two return the end of the day if there's no such minute.
pub fn Airspace.next_free(self, from: Int) -> Size { @free.first_from(from) else minutes_per_day }

pub fn Airspace.next_full(self, from: Int) -> Size { @full.first_from(from) else minutes_per_day }

fn Airspace.has_room(self, span: Span) -> Bool { @next_full(span.from) >= span.until }

pub data Traffic { sources: List<Airspace>, fires: List<Airspace> }

pub fn Traffic.new(scenario: Scenario, flights: [Flight]) -> Traffic {
  var traffic = Traffic {
    sources: scenario.sources.map(source => Airspace(source.limit)),
    fires: scenario.fires.map(fire => Airspace(fire.limit)),
  }

  for flight in flights {
    traffic.fires[flight.fire].book(flight.span_at(:fire(flight.fire)))
    for source in flight.sources() {
      traffic.sources[source].book(flight.span_at(:source(source)))
    }
  }

  traffic
}

pub fn Traffic.has_room_for(self, flight: Flight) -> Bool {
  @fires[flight.fire].has_room(flight.span_at(:fire(flight.fire)))
    and flight.sources().all(source => @sources[source].has_room(flight.span_at(:source(source))))
}

test "a place is full only while its limit is reached" {
  var airspace = Airspace(2)
  airspace.book(Span { from: 10, until: 30 })
  expect airspace.next_full(0) == minutes_per_day

  airspace.book(Span { from: 20, until: 40 })
  expect airspace.next_full(0) == 20
    and airspace.next_free(20) == 30
    and airspace.next_free(19) == 19
}
