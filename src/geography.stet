// Positions on the Earth, and how long it takes to fly between them in still air.

pub type Latitude = F64 where -90.0 <= it <= 90.0
pub type Longitude = F64 where -180.0 <= it <= 180.0
pub type Speed = Int where 50 <= it <= 1_000       // km/h
pub type Meters = Int where 0 <= it <= 21_000_000  // Halfway around the Earth is less.

const earth_radius_meters = 6_371_009.0

// In millionths of a degree, which is about 10 cm.
pub data Position { north: i32, east: i32 }

pub fn Position.new(latitude: F64, longitude: F64) -> Position {
  Position { north: to_millionths(latitude), east: to_millionths(longitude) }
}

fn to_millionths(degrees: F64) -> i32 {
  i32((degrees * 1e6).round().to_int(-181_000_000, 181_000_000) else panic("that isn't an angle"))
}

pub fn Position.latitude(self) -> F64 { F64(@north) / 1e6 }

pub fn Position.longitude(self) -> F64 { F64(@east) / 1e6 }

// The great-circle distance, by the haversine formula, rounded up.
pub fn Position.meters_to(self, other: Position) -> Meters {
  (from, to) = (@latitude().to_radians(), other.latitude().to_radians())
  across = (other.longitude() - @longitude()).abs().to_radians()
  haversine =
    ((to - from).abs() / 2.0).sin().powi(2) + from.cos() * to.cos() * (across / 2.0).sin().powi(2)

  // Rounding may put the haversine of two opposite points a hair over 1.
  angle = 2.0 * haversine.clamp(0.0, 1.0).sqrt().asin()
  (angle * earth_radius_meters).ceil().to_int(0, 21_000_000) else panic("the Earth is smaller")
}

// Rounds up, so a timetable never counts on more speed than the aircraft has.
pub fn flying_minutes(distance: Meters, speed: Speed) -> Size {
  claim result * speed * 1_000 >= distance * 60
  claim (result - 1) * speed * 1_000 < distance * 60

  (distance * 60).ceil_div(speed * 1_000)
}

test "distances match known ones" {
  (lisbon, porto) = (Position(38.7223, -9.1393), Position(41.1579, -8.6291))
  expect lisbon.meters_to(porto) / 1_000 == 274 and porto.meters_to(lisbon) / 1_000 == 274
  expect lisbon.meters_to(lisbon) == 0
  expect Position(0.0, 179.5).meters_to(Position(0.0, -179.5)) == 111_196
  expect Position(90.0, 0.0).meters_to(Position(-90.0, 0.0)) / 1_000 == 20_015
}

expect flying_minutes(10_000, 300) == 2 and flying_minutes(10_001, 300) == 3
