// The instructor's routes for entering a scenario. Each thing reads back as it was entered, with
// its defaults filled in.
import error
import format { Flat }
import json { Json }
import server/http { Created, Reply, Request, Response, SignedIn }
import server/verbs { Verbs }
import ./access
import ./clock { ClockTime }
import ./geography { Latitude, Longitude, Position, Speed }
import ./scenario { Aircraft, AircraftLimit, Base, Fire, Kind, Minutes, Name, Scenario, Source }
import ./state { database }

pub fn add_routes(edit router: http.Router<Text>) {
  router.read("GET /exercises/:id/scenario", show)
  router.write("POST /exercises/:id/bases", add_base)
  router.write("POST /exercises/:id/sources", add_source)
  router.write("POST /exercises/:id/fires", add_fire)
  router.write("POST /exercises/:id/aircraft", add_aircraft)
}

type Kinds = List<Kind> where 1 <= it.size <= Kind.all.size, "must list 1 to 3 kinds of aircraft"

data BaseEntry is Json { name: Name, lat: Latitude, lon: Longitude, suits: Kinds? = none }

fn base_entry(base: Base) -> BaseEntry {
  Base { name, position, suits } = base
  BaseEntry { name, lat: position.latitude(), lon: position.longitude(), suits }
}

fn add_base(caller: SignedIn<Text>, request: Request, id: Str, new: BaseEntry) -> Response {
  suits: List<Kind> = new.suits else Kind.all.map(kind => kind)
  base = Base { name: new.name, position: Position(new.lat, new.lon), suits }
  access.as_instructor(request, caller, id, (exercise, _) => {
    exercise.edit_scenario(it => it.add_base(base))
    Created(base_entry(base)).respond()
  })
}

data SourceEntry is Json {
  name: Name,
  lat: Latitude,
  lon: Longitude,
  suits: Kinds,
  limit: AircraftLimit,
}

fn source_entry(source: Source) -> SourceEntry {
  Source { name, position, suits, limit, .. } = source
  SourceEntry { name, lat: position.latitude(), lon: position.longitude(), suits, limit }
}

fn add_source(caller: SignedIn<Text>, request: Request, id: Str, new: SourceEntry) -> Response {
  SourceEntry { name, lat, lon, suits, limit } = new
  source = Source { name, position: Position(lat, lon), suits, limit }
  access.as_instructor(request, caller, id, (exercise, _) => {
    exercise.edit_scenario(it => it.add_source(source))
    Created(source_entry(source)).respond()
  })
}

data FireEntry is Json {
  name: Name,
  lat: Latitude,
  lon: Longitude,
  limit: AircraftLimit,
  drop_every_minutes: Minutes,
  starts: ClockTime? = none,
  ends: ClockTime? = none,
}

data FireView is Json { entry: Flat<FireEntry>, urgent: Bool }

fn fire_view(fire: Fire) -> FireView {
  entry = FireEntry {
    name: fire.name,
    lat: fire.position.latitude(),
    lon: fire.position.longitude(),
    limit: fire.limit,
    drop_every_minutes: fire.pace,
    starts: ClockTime(fire.starts),
    ends: ClockTime(fire.ends),
  }

  FireView { entry: Flat(entry), urgent: fire.is_urgent }
}

fn add_fire(caller: SignedIn<Text>, request: Request, id: Str, new: FireEntry) -> Response {
  access.as_instructor(request, caller, id, (exercise, _) => {
    fire = Fire {
      name: new.name,
      position: Position(new.lat, new.lon),
      limit: new.limit,
      pace: new.drop_every_minutes,
      starts: new.starts?.minute else max(exercise.now, exercise.scenario.sunrise),
      ends: new.ends?.minute else exercise.scenario.sunset,
    }

    exercise.edit_scenario(it => it.add_fire(fire))
    Created(fire_view(fire)).respond()
  })
}

pub data AircraftEntry is Json {
  name: Name,
  kind: Kind,
  base: Name,
  speed_kmh: Speed,
  endurance_minutes: Minutes,
  fill_minutes: Minutes,
  refuel_minutes: Minutes,
  duty_starts: ClockTime,
  duty_ends: ClockTime,
}

pub fn aircraft_entry(aircraft: Aircraft, bases: [Base]) -> AircraftEntry {
  AircraftEntry {
    name: aircraft.name,
    kind: aircraft.kind,
    base: bases[aircraft.base].name,
    speed_kmh: aircraft.speed,
    endurance_minutes: aircraft.endurance_minutes,
    fill_minutes: aircraft.fill_minutes,
    refuel_minutes: aircraft.refuel_minutes,
    duty_starts: ClockTime(aircraft.duty_starts),
    duty_ends: ClockTime(aircraft.duty_ends),
  }
}

fn add_aircraft(caller: SignedIn<Text>, request: Request, id: Str, new: AircraftEntry) -> Response {
  access.as_instructor(request, caller, id, (exercise, _) => {
    base = scenario.find_named(exercise.scenario.bases, new.base, it => it.name)
    aircraft = Aircraft {
      name: new.name,
      kind: new.kind,
      base: error.check_field("base", base, "isn't a base of this exercise"),
      speed: new.speed_kmh,
      endurance_minutes: new.endurance_minutes,
      fill_minutes: new.fill_minutes,
      refuel_minutes: new.refuel_minutes,
      duty_starts: new.duty_starts.minute,
      duty_ends: new.duty_ends.minute,
    }

    exercise.edit_scenario(it => it.add_aircraft(aircraft))
    Created(aircraft_entry(aircraft, exercise.scenario.bases)).respond()
  })
}

data ClosedSource { name: Text, since: ClockTime }

data Entries is Json {
  bases: List<BaseEntry>,
  sources: List<SourceEntry>,
  closed_sources: List<ClosedSource>,
  fires: List<FireView>,
  aircraft: List<AircraftEntry>,
}

fn show(caller: SignedIn<Text>, id: Str) -> Entries {
  exercise = access.exercise(database.state(), caller, id)
  Scenario { bases, sources, fires, aircraft, .. } = exercise.scenario
  Entries {
    bases: bases.map(base_entry),
    sources: sources.map(source_entry),
    closed_sources: sources.filter_map(it => ClosedSource {
      name: it.name,
      since: ClockTime(try it.closed_at),
    }),
    fires: fires.map(fire_view),
    aircraft: aircraft.map(it => aircraft_entry(it, bases)),
  }
}
