// Coordinates, and the distances between them.

pub type Degrees = Decimal(6)

// Half of the way around the Earth. No two places are farther apart.
pub const farthest_km = 20_015
pub type Km = Int where 0 <= it <= farthest_km
const earth_radius_km = 6371.0

// Coordinates as they were typed, which may be off the globe.
pub data TypedPlace { latitude: Degrees, longitude: Degrees }

pub data Place { latitude: Degrees, longitude: Degrees }
  where -90 <= latitude <= 90, -180 <= longitude <= 180

// Reads decimal degrees. A spreadsheet may have written a decimal comma or a typeset minus sign.
pub fn parse(latitude: Str, longitude: Str) -> TypedPlace? {
  TypedPlace { latitude: try parse_degrees(latitude), longitude: try parse_degrees(longitude) }
}

fn parse_degrees(text: Str) -> Degrees? {
  Degrees.from_float(try text.replace(",", ".").replace("−", "-").to_float(), :half_even)
}

// Returns none if the coordinates are off the globe.
pub fn TypedPlace.place(self) -> Place? {
  if not (-90 <= @latitude <= 90 and -180 <= @longitude <= 180) { return none }
  Place { latitude: @latitude, longitude: @longitude }
}

pub fn TypedPlace.text(self) -> Text {
  "{@latitude.text().without_trailing_zeros()}, {@longitude.text().without_trailing_zeros()}"
}

fn radians(angle: Degrees) -> F64 { (F64(angle.units) / 1e6).to_radians() }

// The great-circle distance, rounded down so that rounding never counts against a record.
pub fn distance(a: Place, b: Place) -> Km {
  claim result == arc_km(a, b)

  measure(a, b) else panic("an arc is at most half of a circle")
}

// The distance, for claims, which need one that has a value for any two places.
pub spec fn arc_km(a: Place, b: Place) -> Km {
  opaque

  claim if a == b { result == 0 }

  measure(a, b) else 0
}

fn measure(a: Place, b: Place) -> Km? {
  claim never panics

  if a == b { return 0 }
  north = (radians((a.latitude - b.latitude).abs()) / 2.0).sin()
  east = (radians((a.longitude - b.longitude).abs()) / 2.0).sin()
  haversine = north * north + radians(a.latitude).cos() * radians(b.latitude).cos() * (east * east)

  // Rounding can take the haversine just past 1 for opposite points.
  km = 2.0 * earth_radius_km * min(haversine, 1.0).sqrt().asin()
  km.floor().to_int(0, farthest_km)
}
