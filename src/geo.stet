// Positions and distances on a spherical earth, which is within 0.6% of the real one.

// Degrees north and east.
pub type Latitude = F64 where -90.0 <= it <= 90.0
pub type Longitude = F64 where -180.0 <= it <= 180.0
pub data Position { latitude: Latitude, longitude: Longitude }

pub const metres_per_mile = 1852.0  // a nautical mile
const earth_radius = 6_371_008.8

// The great-circle distance, by the haversine formula.
pub fn Position.metres_to(self, other: Position) -> F64 {
  north = ((other.latitude - @latitude).to_radians() / 2.0).sin()
  east = ((other.longitude - @longitude).to_radians() / 2.0).sin()
  shrink = @latitude.to_radians().cos() * other.latitude.to_radians().cos()

  // Rounding can take this just past 1 on the far side of the earth.
  haversine = (north * north + shrink * east * east).clamp(0.0, 1.0)
  2.0 * earth_radius * haversine.sqrt().asin()
}

// Goes the short way round, so that a polygon may straddle the 180th meridian.
fn Position.degrees_east_of(self, origin: Position) -> F64 {
  east = @longitude - origin.longitude
  if east > 180.0 { east - 360.0 } else if east < -180.0 { east + 360.0 } else { east }
}

// Counts the edges that lie due east. Edges are straight in latitude and longitude.
pub fn Position.is_inside(self, corners: [Position]) -> Bool {
  origin = corners.first() else return false
  var is_inside = false, from = corners[corners.size - 1]
  for to in corners {
    if (from.latitude > @latitude) != (to.latitude > @latitude) {
      along = (@latitude - from.latitude) / (to.latitude - from.latitude)
      edge = from.degrees_east_of(origin) + along * to.degrees_east_of(from)
      if @degrees_east_of(origin) < edge { is_inside = not is_inside }
    }

    from = to
  }

  is_inside
}
