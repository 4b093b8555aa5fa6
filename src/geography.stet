// Positions on the Earth, and how long it takes to fly between them in still air.

pub type Latitude = F64 where -90.0 <= it <= 90.0
pub type Longitude = F64 where -180.0 <= it <= 180.0
pub type Speed = Int where 50 <= it <= 1_000       // km/h
pub type Meters = Int where 0 <= it <= 21_000_000  // Halfway around the Earth is less.

const earth_radius_meters = 6_371_009.0

// In millionths of a degree, which is about 10 cm.
pub data Position { north: i32, east: i32 }

pub fn Position.new(latitude: F64, longitude: F64) -> Position {
  Position { north: to_millionths(latitude), east: to_millionths(longitude) }
}

fn to_millionths(degrees: F64) -> i32 {
  i32((degrees * 1e6).round().to_int(-181_000_000, 181_000_000) else panic("that isn't an angle"))
}

pub fn Position.latitude(self) -> F64 { F64(@north) / 1e6 }

pub fn Position.longitude(self) -> F64 { F64(@east) / 1e6 }

// The great-circle distance, by the haversine formula, rounded up.
pub fn Position.meters_to(self, other: Position) -> Meters {
  // Taking the two in one order makes the way back the same length, however the floats round.
  is_first = (@north, @east) <= (other.north, other.east)
  if is_first { great_circle(self, other) } else { great_circle(other, self) }
}

pub proof fn is_as_far_back(a: Position, b: Position) { claim a.meters_to(b) == b.meters_to(a) }

fn great_circle(a: Position, b: Position) -> Meters {
  (from, to) = (a.latitude().to_radians(), b.latitude().to_radians())
  across = (b.longitude() - a.longitude()).abs().to_radians()
  haversine =
    ((to - from).abs() / 2.0).sin().powi(2) + from.cos() * to.cos() * (across / 2.0).sin().powi(2)

  // Rounding may put the haversine of two opposite points a hair over 1.
  angle = 2.0 * haversine.clamp(0.0, 1.0).sqrt().asin()

  // No proof rules out a NaN here, and the rules need an answer, so it would be too far to fly.
  (angle * earth_radius_meters).ceil().to_int(0, 21_000_000) else 21_000_000
}

// The point that's `fraction` of the way along the great circle to `other`.
pub fn Position.part_way_to(self, other: Position, fraction: F64) -> Position {
  angle = F64(@meters_to(other)) / earth_radius_meters
  if angle == 0.0 { return self }

  (a, b) = (@direction(((1.0 - fraction) * angle).sin()), other.direction((fraction * angle).sin()))
  (x, y, z) = (a.0 + b.0, a.1 + b.1, a.2 + b.2)
  Position(z.atan2(x.hypot(y)).to_degrees(), y.atan2(x).to_degrees())
}

// A vector of this length from the Earth's center toward the position.
fn Position.direction(self, length: F64) -> (F64, F64, F64) {
  (north, east) = (@latitude().to_radians(), @longitude().to_radians())
  (length * north.cos() * east.cos(), length * north.cos() * east.sin(), length * north.sin())
}

// An aircraft of this speed can cover the distance in this many minutes.
pub spec fn can_fly(speed: Speed, from: Position, to: Position, minutes: Int) -> Bool {
  opaque

  claim result == (minutes >= flying_minutes(from.meters_to(to), speed))

  minutes * speed * 1_000 >= from.meters_to(to) * 60
}

// Rounds up, so a timetable never counts on more speed than the aircraft has.
pub fn flying_minutes(distance: Meters, speed: Speed) -> Size {
  claim result * speed * 1_000 >= distance * 60
  claim (result - 1) * speed * 1_000 < distance * 60

  (distance * 60).ceil_div(speed * 1_000)
}

test "distances match known ones" {
  (lisbon, porto) = (Position(38.7223, -9.1393), Position(41.1579, -8.6291))
  expect lisbon.meters_to(porto) / 1_000 == 274 and porto.meters_to(lisbon) / 1_000 == 274
  expect lisbon.meters_to(lisbon) == 0
  expect Position(0.0, 179.5).meters_to(Position(0.0, -179.5)) == 111_196
  expect Position(90.0, 0.0).meters_to(Position(-90.0, 0.0)) / 1_000 == 20_015
}

test "any two places, even opposite ones, are at most half the Earth apart" (
  lat: Latitude,
  lon: Longitude,
  other_lat: Latitude,
  other_lon: Longitude,
) {
  here = Position(lat, lon)
  expect here.meters_to(Position(other_lat, other_lon)) <= 20_015_116
  expect 20_015_000
    <= here.meters_to(Position(-lat, if lon > 0.0 { lon - 180.0 } else { lon + 180.0 }))
    <= 20_015_116
}

test "a point part of the way is on the shortest route" {
  (lisbon, azores) = (Position(38.7223, -9.1393), Position(37.7412, -25.6756))
  (quarter, whole) = (lisbon.part_way_to(azores, 0.25), lisbon.meters_to(azores))
  expect (lisbon.meters_to(quarter) - whole / 4).abs() <= 2
  expect lisbon.meters_to(quarter) + quarter.meters_to(azores) <= whole + 2
}

expect flying_minutes(10_000, 300) == 2 and flying_minutes(10_001, 300) == 3
