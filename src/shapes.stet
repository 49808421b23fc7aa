// Turns a water level into liters.
import math { pi }
import ./units { Liters, Millimeters }

pub type Length = Millimeters where it > 0

pub type Shape =
  | upright(diameter: Length, height: Length)
  | lying(diameter: Length, length: Length)
  | box(length: Length, width: Length, height: Length)
  | tapered(bottom_diameter: Length, top_diameter: Length, height: Length)

// The level of a full tank.
pub fn Shape.height(self) -> Length {
  match self {
    :upright(_, height) | :box(_, _, height) | :tapered(_, _, height) => height
    :lying(diameter, _) => diameter
  }
}

pub fn Shape.liters_at(self, level: Millimeters) -> Liters {
  require level <= @height()

  depth = F64(level)
  cubic_millimeters = match self {
    :upright(diameter, _) => cone_volume(F64(diameter), F64(diameter), depth)
    :lying(diameter, length) => segment_area(F64(diameter) / 2.0, depth) * F64(length)
    :box(length, width, _) => F64(length) * F64(width) * depth
    :tapered(bottom, top, height) => {
      surface = F64(bottom) + F64(top - bottom) * depth / F64(height)
      cone_volume(F64(bottom), surface, depth)
    }
  }

  (cubic_millimeters / 1e6).round().to_int(0, units.max_liters)
    else panic("a tank fits in a cube of 100 m")
}

// The volume of a cone without its tip, from the diameters of its two ends.
fn cone_volume(bottom: F64, top: F64, height: F64) -> F64 {
  pi * height * (bottom * bottom + bottom * top + top * top) / 12.0
}

// The area of the part of a circle that's under water.
fn segment_area(radius: F64, depth: F64) -> F64 {
  angle = 2.0 * ((radius - depth) / radius).acos()
  radius * radius * (angle - angle.sin()) / 2.0
}
