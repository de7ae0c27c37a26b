// Where a constellation's name goes on the screen.
import ../rules/camera { Camera, Point }
import ../rules/sky { Direction }

// The height of its letters, in pixels.
pub const size = 18

// The middle of the baseline, for a name that's `width` pixels wide and belongs to these stars.
// It stands over those that are in view, and is none if there aren't any.
pub fn place(camera: Camera, stars: [Direction], width: F64) -> Point? {
  points = stars.filter(star => star.z >= 0.0).filter_map(star => camera.on_screen(star))
  top = try points.map(point => point.y).min()
  middle = points.sum(point => point.x) / F64(points.size)
  margin = min(width, camera.width) / 2.0
  Point { x: middle.clamp(margin, camera.width - margin), y: max(top - 20.0, F64(size)) }
}
