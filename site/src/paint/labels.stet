// Where a constellation's name goes on the screen.
import ../rules/camera { Camera, Point }
import ../rules/sky { Direction }

// The height of its letters, in pixels.
pub const size = 18

// The middle of the baseline, for a name that's `width` pixels wide and belongs to these stars.
pub fn place(camera: Camera, stars: [Direction], width: F64) -> Point? {
  points = stars.filter(star => star.z >= 0.0).filter_map(star => camera.project(star))
  top = try points.map(point => point.y).min()
  Point { x: points.sum(point => point.x) / F64(points.size), y: top - 20.0 }
}
