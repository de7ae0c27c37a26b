// Paints one frame, from the farthest things to the nearest.
import browser
import ./brush { Brush }
import ./heavens
import ./sea

pub fn paint(brush: Brush) {
  heavens.paint_air(brush)
  brush.pen.global_composite_operation = :lighter
  heavens.paint_sun(brush)
  heavens.paint_stars(brush)
  brush.pen.global_composite_operation = :source_over
  sea.paint_water(brush)
}
