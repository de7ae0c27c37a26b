// Places on the ocean planet. A distance is in degrees of arc, so 360 goes once around it.
import json { Json }
import ./angles { cos, sin, tan }

// Pack ice surrounds each pole, where a heading would have no meaning.
pub const ice_latitude = 70.0

pub type Latitude = F64 where -ice_latitude <= it <= ice_latitude

pub data Place { latitude: Latitude, longitude: F64 }
pub Place is Json

pub fn Place.distance_to(self, other: Place) -> F64 {
  across = cos(@latitude) * cos(other.latitude) * cos(other.longitude - @longitude)
  angles.acos(sin(@latitude) * sin(other.latitude) + across)
}

// The heading that reaches `other` if it's held all the way, which sailors call a rhumb line.
pub fn Place.heading_to(self, other: Place) -> F64 {
  eastward = angles.turn(@longitude, other.longitude)
  angles.bearing(eastward, stretched(other.latitude) - stretched(@latitude))
}

// Mercator's stretch of a latitude, under which a rhumb line is straight.
fn stretched(latitude: Latitude) -> F64 { tan(45.0 + latitude / 2.0).ln().to_degrees() }

// Where a short run on one heading ends. It stops at the ice.
pub fn Place.moved(self, heading: F64, distance: F64) -> Place {
  latitude = (@latitude + distance * cos(heading)).clamp(-ice_latitude, ice_latitude)
  eastward = distance * sin(heading) / cos((@latitude + latitude) / 2.0)
  Place { latitude, longitude: (@longitude + eastward).floor_mod(360.0) }
}
