// Where a volunteer travels from, and how far they'll go.
import json { Json }
import ./group { Latitude, Longitude, Square }

// No two places on Earth are much further apart than this.
pub type RangeKm = Int where 1 <= it <= 20_000

pub data Reach is Json { latitude: Latitude, longitude: Longitude, range_km: RangeKm }

const earth_radius_km = 6_371.0

// The distance to the square's center as the crow flies, by the haversine formula.
pub fn Reach.km_to(self, square: Square) -> F64 {
  (from, to) = (@latitude.to_radians(), square.latitude.to_radians())
  north = ((to - from) / 2.0).sin()
  east = ((square.longitude - @longitude).to_radians() / 2.0).sin()
  haversine = north * north + from.cos() * to.cos() * east * east

  // Rounding can take it just past 1 on the far side of the Earth.
  2.0 * earth_radius_km * haversine.clamp(0.0, 1.0).sqrt().asin()
}

pub fn Reach.covers(self, square: Square) -> Bool { @km_to(square) <= F64(@range_km) }

pub fn Reach.only_widens(self, earlier: Reach) -> Bool {
  @latitude == earlier.latitude
    and @longitude == earlier.longitude
    and @range_km >= earlier.range_km
}

// So the squares of an offer stay within reach.
pub proof fn widening_loses_no_square(reach: Reach, range_km: RangeKm, square: Square) {
  require range_km >= reach.range_km
  claim if reach.covers(square) { Reach { ..reach, range_km }.covers(square) }
}
