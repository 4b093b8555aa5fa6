// A flight is a timetable from one base to another, with circuits between water and fire.
part flight_v1

import server/store
import ./clock { Minute, Span, minutes_per_day }
import ./geography { Position }
import ./rules
import ./scenario { Aircraft, Scenario }

pub const drop_minutes = 1

// A turn is the point where an aircraft gives up on where it was going.
pub type Task = fill(source: Size) | drop(fire: Size) | turn(Position)

// A drop's water lands as the aircraft `leaves`.
pub data Stop { task: Task, arrives: Minute, leaves: Minute }

// Any drops that it has still to make are on `fire`.
pub data Flight {
  aircraft: Size,
  fire: Size,
  from_base: Size,
  takes_off: Minute,
  stops: List<Stop>,
  to_base: Size,
  lands: Minute,
}

pub Flight is store.Row {
  version = 2

  fn upgrade(take old: FlightV1) -> Flight {
    Flight {
      aircraft: old.aircraft,
      fire: old.fire,
      from_base: old.from_base,
      takes_off: old.takes_off,
      stops: old.stops.map(stop => stop.upgraded(old.fire)),
      to_base: old.to_base,
      lands: old.lands,
    }
  }
}

pub type Place = source(Size) | fire(Size)

pub fn Stop.position(self, scenario: Scenario) -> Position {
  match @task {
    :fill(source) => scenario.sources[source].position
    :drop(fire) => scenario.fires[fire].position
    :turn(position) => position
  }
}

pub fn Stop.is_at(self, place: Place) -> Bool {
  match place {
    :source(source) => @task == :fill(source)
    :fire(fire) => @task == :drop(fire)
  }
}

pub fn Flight.drop_times(self) -> List<Minute> {
  @stops.filter(stop => stop.task is :drop(_)).map(stop => stop.leaves)
}

pub fn Flight.drops_on(self, fire: Size) -> List<Minute> {
  @stops.filter(stop => stop.task == :drop(fire)).map(stop => stop.leaves)
}

// The fires that it drops on. There's more than one only if it was redirected.
pub fn Flight.fires(self) -> List<Size> {
  claim every stop in @stops {
    if stop.task is :drop(fire) { result.has(fire) }
  }

  var fires = List<Size>()
  for stop in @stops {
    if stop.task is :drop(fire) { fires.push_unique(fire) }
  }

  fires
}

// The sources that it fills at. There's more than one only if it was diverted.
pub fn Flight.sources(self) -> List<Size> {
  claim every stop in @stops {
    if stop.task is :fill(source) { result.has(source) }
  }

  var sources = List<Size>()
  for stop in @stops {
    if stop.task is :fill(source) { sources.push_unique(source) }
  }

  sources
}

// The index of the first fill that isn't finished at `now`.
pub fn Flight.next_fill(self, now: Minute) -> Size? {
  @stops.find_where(stop => stop.task is :fill(_) and stop.leaves > now)
}

// How many of its stops are finished at `now`.
pub fn Flight.stops_done(self, now: Minute) -> Size {
  @stops.find_where(stop => stop.leaves > now) else @stops.size
}

// It has a fill or a drop still to finish there.
pub fn Flight.needs(self, place: Place, now: Minute) -> Bool {
  @stops.any(stop => stop.is_at(place) and stop.leaves > now)
}

// It differs from `was` only in what's still to come at `now`, and lands no later or elsewhere.
pub fn Flight.carries_on(self, was: Flight, now: Minute) -> Bool {
  is_same_flight = (@aircraft, @to_base) == (was.aircraft, was.to_base)
    and (@from_base, @takes_off) == (was.from_base, was.takes_off)
  loses_nothing_done = every i, stop in was.stops { stop.leaves > now or @stops.get(i) == stop }
  adds_nothing_done = every i, stop in @stops {
    stop.leaves > now or was.stops.get(i) == stop or (stop.leaves == now and stop.task is :turn(_))
  }

  is_same_flight and loses_nothing_done and adds_nothing_done and now <= @lands <= was.lands
}

// When the flight counts against a place's limit: from its first arrival there until it leaves for
// the last time. That's empty if it never goes there.
pub fn Flight.span_at(self, place: Place) -> Span {
  claim every minute: Int { result.has(minute) == rules.is_assigned(self, place, minute) }
  claim every stop in @stops {
    if stop.is_at(place) { result.from <= stop.arrives and stop.leaves <= result.until }
  }

  var span = Span { from: minutes_per_day - 1, until: 0 }
  for done, stop in @stops {
    invariant every i in 0..done {
      if rules.is_at(@stops[i].task, place) {
        span.from <= @stops[i].arrives and @stops[i].leaves <= span.until
      }
    }

    invariant span.from == minutes_per_day - 1
      or @stops.any(it => rules.is_at(it.task, place) and it.arrives == span.from)
    invariant span.until == 0
      or @stops.any(it => rules.is_at(it.task, place) and it.leaves == span.until)

    if stop.is_at(place) {
      span = Span { from: min(span.from, stop.arrives), until: max(span.until, stop.leaves) }
    }
  }

  span
}
