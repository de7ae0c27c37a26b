// Paints one frame, from the farthest things to the nearest.
import browser
import vectors { Vec2 }
import ../rules/globe { Latitude }
import ../rules/notebook { Notebook }
import ../rules/signs { Sighting }
import ../rules/sketch { Figure }
import ../rules/stars { StarId }
import ./brush { Brush }
import ./canoe { Pose }
import ./heavens
import ./ice
import ./land
import ./marks
import ./sea
import ./wonders

pub data Scene {
  latitude: Latitude,
  sighting: Sighting?,
  has_bearings: Bool,
  pose: Pose,
  drift: Vec2<F64>,
  chosen: StarId?,
  steering_star: StarId?,
  figure: Figure,
}

pub fn Scene.paint(self, brush: Brush, book: Notebook) {
  brush.pen.line_cap = :round
  brush.pen.line_join = :round
  paint_sky(brush)
  marks.paint_zenith(brush)
  marks.paint_names(brush, book)
  marks.paint_sketch(brush, @figure)
  if @sighting is some(seen) {
    land.paint_cloud(brush, seen)
    land.paint_island(brush, seen)
    land.paint_birds(brush, seen)
  }

  // This comes after the land, which may stand just where the star rises.
  if @chosen is some(star) { marks.paint_chosen(brush, star) }
  sea.paint_water(brush)
  sea.paint_ripples(brush, @drift)
  sea.paint_reflections(brush)
  ice.paint_ice(brush, @latitude, @drift)
  canoe.paint_canoe(brush, @pose, @sighting)
  if @has_bearings { marks.paint_compass(brush, book, @latitude) }

  // This comes last, since its star may be on the horizon or behind the sail.
  if @steering_star is some(star) { marks.paint_steering_mark(brush, star) }
}

fn paint_sky(brush: Brush) {
  heavens.paint_air(brush)
  brush.pen.global_composite_operation = :lighter
  wonders.paint_river(brush)
  wonders.paint_arch(brush)
  heavens.paint_sun(brush)
  heavens.paint_stars(brush)
  brush.pen.global_composite_operation = :source_over
}
