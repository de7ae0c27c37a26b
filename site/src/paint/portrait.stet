// Lays out a constellation for its small picture in the notebook, with north at the top.
import vectors { Vec3, vec3 }
import ../rules/camera { Point }
import ../rules/constellations { Constellation }
import ../rules/sky
import ../rules/stars { StarId }

// Where each star goes, from -1 to 1 each way.
pub fn lay_out(constellation: Constellation) -> Map<StarId, Point> {
  members = constellation.members()
  var middle = vec3(0.0, 0.0, 0.0)
  for id in members { middle += fixed(id) }
  right = middle.cross(vec3(0.0, 0.0, 1.0)).normalize_or_zero()
  down = middle.cross(right).normalize_or_zero()
  extent =
    members.map(id => max(fixed(id).dot(right).abs(), fixed(id).dot(down).abs())).max() else 1.0
  Map.of(
    members,
    id => (id, Point { x: fixed(id).dot(right) / extent, y: fixed(id).dot(down) / extent }),
  )
}

fn fixed(id: StarId) -> Vec3<F64> {
  sky.among_stars(stars.star(id).declination, stars.star(id).ascension)
}
