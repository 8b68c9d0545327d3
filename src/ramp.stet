// The colors that stand for utilization.
import shading { Rgb, srgb }

// From no load to full capacity, evenly spaced. Green is left out, since it's easily confused with
// red.
const stops = [srgb(0x2455c3), srgb(0x1ba7cf), srgb(0xe9c400), srgb(0xf07c00), srgb(0xc1001f)]

// No step is drawn with a member above capacity, so there is no color for one.
fn color(utilization: F64) -> Rgb {
  require 0 <= utilization <= 1

  position = utilization * F64(stops.size - 1)
  below = position.floor().to_int_clamped(0, stops.size - 2)
  stops[below].mix(stops[below + 1], F32(position - F64(below)))
}

// As in "#c1001f".
pub fn css_color(utilization: F64) -> Text {
  [red, green, blue, _] = color(utilization).opaque().to_packed().le_bytes()
  "#{Int(red).hex(2)}{Int(green).hex(2)}{Int(blue).hex(2)}"
}
