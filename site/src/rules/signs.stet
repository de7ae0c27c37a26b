// Land gives itself away long before it can be seen.
import ./globe { Place }
import ./islands { Island }

// From the nearest sign to the farthest.
pub table Sign | reach: F64 {
  land         | 4.5
  birds        | 8.0
  cloud        | 11.5
}

pub data Sighting { island: Island, sign: Sign, bearing: F64, distance: F64 }

// The strongest sign of the nearest island, or none on the open sea.
pub fn sighting(place: Place) -> Sighting? {
  island = islands.nearest(place)
  distance = place.distance_to(island.place())
  sign = try Sign.all.first_where(each => distance <= each.reach)
  Sighting { island, sign, bearing: place.heading_to(island.place()), distance }
}
