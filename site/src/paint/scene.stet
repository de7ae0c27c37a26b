// Paints one frame, from the farthest things to the nearest.
import browser
import vectors { Vec2 }
import ../rules/signs { Sighting }
import ./brush { Brush }
import ./canoe { Pose }
import ./heavens
import ./land
import ./sea
import ./wonders

pub fn paint(brush: Brush, sighting: Sighting?, pose: Pose, drift: Vec2<F64>) {
  brush.pen.line_cap = :round
  brush.pen.line_join = :round
  heavens.paint_air(brush)
  brush.pen.global_composite_operation = :lighter
  wonders.paint_river(brush)
  wonders.paint_arch(brush)
  heavens.paint_sun(brush)
  heavens.paint_stars(brush)
  brush.pen.global_composite_operation = :source_over
  if sighting is some(seen) {
    land.paint_cloud(brush, seen)
    land.paint_island(brush, seen)
    land.paint_birds(brush, seen)
  }

  sea.paint_water(brush)
  sea.paint_ripples(brush, drift)
  sea.paint_reflections(brush)
  canoe.paint_canoe(brush, pose)
}
