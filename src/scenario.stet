// What the instructor enters. The ranges are far wider than any real exercise needs.
import error
import json { Json }
import unicode
import ./clock { Minute }
import ./geography { Position, Speed }

pub const max_bases = 40
pub const max_sources = 40
pub const max_fires = 20
pub const max_aircraft = 80

pub type Name = Text
  where 1 <= it.char_count() <= 80 and not it.is_blank(), "must have 1 to 80 characters"

pub type ReserveMinutes = Int where 0 <= it <= 240
pub type Minutes = Int where 1 <= it <= 720
pub type AircraftLimit = Int where 1 <= it <= max_aircraft

pub type Kind = helicopter | light_amphibian | heavy_amphibian
pub Kind is Json

pub data Base { name: Name, position: Position, suits: List<Kind> }

pub data Source {
  name: Name,
  position: Position,
  suits: List<Kind>,
  limit: AircraftLimit,
  closed_at: Minute? = none,
}

// The fire wants a drop at least every `pace` minutes, from `starts` until `ends`.
pub data Fire {
  name: Name,
  position: Position,
  limit: AircraftLimit,
  pace: Minutes,
  starts: Minute,
  ends: Minute,
  is_urgent: Bool = false,
}

// A fire that hasn't started by then is called off.
pub fn Fire.end_at(edit self, now: Minute) { (@starts, @ends) = (min(@starts, now), now) }

// It never burns.
pub fn Fire.is_called_off(self) -> Bool { @starts == @ends }

// An aircraft begins the day at `base`, with full tanks, and is refueled after each landing.
pub data Aircraft {
  name: Name,
  kind: Kind,
  base: Size,
  speed: Speed,
  endurance_minutes: Minutes,
  fill_minutes: Minutes,
  refuel_minutes: Minutes,
  duty_starts: Minute,
  duty_ends: Minute,
}

// Nothing is ever removed from these lists, so the rest of the program refers to a base, a source,
// a fire or an aircraft by its index.
pub data Scenario {
  sunrise: Minute,
  sunset: Minute,
  reserve_minutes: ReserveMinutes,
  bases: List<Base> = [],
  sources: List<Source> = [],
  fires: List<Fire> = [],
  aircraft: List<Aircraft> = [],
}

// It has all that `was` has, at the same indexes. A source may have closed or reopened, a duty may
// end at another time, and of a fire only its position and its limit need be the same.
pub spec fn Scenario.builds_on(self, was: Scenario) -> Bool {
  @sunrise == was.sunrise
    and @sunset == was.sunset
    and @reserve_minutes == was.reserve_minutes
    and was.bases.is_prefix_of(@bases)
    and was.fires.size <= @fires.size
    and (every i, fire in was.fires {
      @fires[i].position == fire.position and @fires[i].limit == fire.limit
    })
    and was.aircraft.size <= @aircraft.size
    and (every i, aircraft in was.aircraft {
      @aircraft[i] == Aircraft { ..aircraft, duty_ends: @aircraft[i].duty_ends }
    })
    and was.sources.size <= @sources.size
    and every i, source in was.sources {
      @sources[i] == Source { ..source, closed_at: @sources[i].closed_at }
    }
}

// The same, where no source has closed and no duty has changed.
pub spec fn Scenario.only_opens_up(self, was: Scenario) -> Bool {
  @builds_on(was)
    and was.aircraft.is_prefix_of(@aircraft)
    and every i, source in was.sources { @sources[i].closed_at is none or @sources[i] == source }
}

// It's just as `was`, but that this aircraft's duty ends at `ends`.
pub spec fn Scenario.only_ends_duty(self, was: Scenario, index: Size, ends: Minute) -> Bool {
  self == Scenario { ..was, aircraft: @aircraft }
    and @aircraft.size == was.aircraft.size
    and every i, aircraft in was.aircraft {
      @aircraft[i] == if i == index { Aircraft { ..aircraft, duty_ends: ends } } else { aircraft }
    }
}

// Case doesn't matter, and nor does how an accent was typed.
pub fn find_named<T>(items: [T], name: Str, name_of: fn(T) -> Text) -> Size? {
  key = unicode.name_key(name)
  items.find_where(item => unicode.name_key(name_of(item)) == key)
}

fn add_named<T>(edit items: List<T>, take new: T, most: Int, name_of: fn(T) -> Text) {
  if find_named(items, name_of(new), name_of) is not none {
    fail error.conflict("that name is in use", code: "name_taken")
  }

  if items.size >= most {
    fail error.conflict("an exercise has at most {most}", code: "too_many")
  }

  items.push(new)
}

pub fn Scenario.add_base(edit self, take base: Base) {
  add_named(edit @bases, base, max_bases, it => it.name)
}

const path_separators = ascii_set(`/\;`)

// Commands name a source, a fire or an aircraft in their path. The server refuses a path that has a
// control byte, or a part that's . or .., and it finds nothing by a name that's just U+FFFD.
fn check_fits_path(name: Str, what: Literal) {
  error.check(
    name.bytes.all(byte => byte is not 0..=0x1f | 0x7f)
      and name.split_in(path_separators).all(part => part is not "." | ".."),
    "{what}'s name can't have a control character, or a part that's . or ..",
  )

  error.check(name != "\u{fffd}", "{what}'s name can't be just U+FFFD")
}

pub fn Scenario.add_source(edit self, take source: Source) {
  check_fits_path(source.name, "a source")
  add_named(edit @sources, source, max_sources, it => it.name)
}

pub fn Scenario.add_fire(edit self, take fire: Fire) {
  check_fits_path(fire.name, "a fire")
  error.check(fire.starts < fire.ends, "a fire must end after it starts")
  add_named(edit @fires, fire, max_fires, it => it.name)
}

pub fn Scenario.add_aircraft(edit self, take new: Aircraft) {
  check_fits_path(new.name, "an aircraft")
  error.check(new.duty_starts < new.duty_ends, "duty must end after it starts")
  error.check(new.endurance_minutes > @reserve_minutes, "endurance must be more than the reserve")
  error.check(@bases[new.base].suits.has(new.kind), "that base doesn't suit this kind of aircraft")
  add_named(edit @aircraft, new, max_aircraft, it => it.name)
}
