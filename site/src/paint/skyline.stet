// The shape of each island against the sky.
import ../rules/camera { Point }
import ../rules/islands { Island }
import ./brush { ramp }

// An island's outline runs from -1 to 1, and its heights are in the same units. A sharpness of 1 is
// a spire, 2 a rounded hill and 6 a cliff.
data Hill { at: F64, width: F64, height: F64, sharpness: F64 }

fn hill(at: F64, width: F64, height: F64, sharpness: F64) -> Hill {
  Hill { at, width, height, sharpness }
}

table hills(island: Island) -> List<Hill> {
  :oruma   => [hill(-0.3, 0.3, 0.42, 1.4), hill(0.25, 0.3, 0.2, 2.0)]
  :tessil  => [hill(-0.3, 0.2, 0.52, 1.2), hill(0.3, 0.2, 0.46, 1.2)]
  :kavu    => [hill(-0.6, 0.3, 0.02, 2.0), hill(0.5, 0.3, 0.03, 2.0)]
  :ilune   => [hill(0.0, 0.7, 0.12, 12.0), hill(0.05, 0.48, 0.12, 10.0), hill(0.1, 0.25, 0.12, 6.0)]
  :senna   => [hill(0.15, 0.55, 0.2, 3.0), hill(-0.55, 0.16, 0.13, 2.0)]
  :vatiri  => [hill(-0.15, 0.55, 0.32, 14.0), hill(-0.4, 0.3, 0.07, 2.0), hill(0.65, 0.07, 0.24, 6.0)]
  :nahari  => [hill(-0.45, 0.17, 0.34, 1.5), hill(0.0, 0.17, 0.44, 1.5), hill(0.45, 0.17, 0.28, 1.5)]
  :umbe    => [hill(0.0, 0.42, 0.62, 1.4), hill(0.0, 0.1, -0.16, 2.0)]
  :skerrin => [hill(-0.5, 0.07, 0.36, 2.0), hill(-0.15, 0.09, 0.54, 2.0), hill(0.4, 0.08, 0.42, 2.0)]
  :lolo    => []
  :ashai   => [hill(0.0, 0.5, 0.2, 10.0), hill(0.0, 0.72, 0.1, 5.0)]
  :wend    => [hill(0.4, 0.22, 0.32, 1.6), hill(-0.15, 0.5, 0.13, 2.0)]
}

pub fn height_of(island: Island, x: F64) -> F64 {
  ground = hills(island)
    .sum(each => each.height * (-((x - each.at) / each.width).abs().pow(each.sharpness)).exp())
  roughness = 1.0 + 0.025 * (37.0 * x).sin() + 0.015 * (83.0 * x).sin()
  (0.025 + ground) * roughness * (1.0 - ramp(x.abs(), 0.8, 1.0))
}

pub fn outline(island: Island) -> List<Point> {
  List.filled_by(161, i => F64(i) / 80.0 - 1.0).map(x => Point { x, y: height_of(island, x) })
}
