import shading { vec2 }
import ./shore { Shore }

pub const tick: F32 = 1.0 / 60.0

// Two sandbars across the mouth, with a gap of this many cells between them.
pub fn shore_with_gap(gap: F32) -> Shore {
  var barred = Shore()
  setback = gap / 2 + shore.brush_radius
  barred.reshape(:heap, vec2(288, 50), vec2(288, 108 - setback))
  barred.reshape(:heap, vec2(288, 166), vec2(288, 108 + setback))
  barred
}
