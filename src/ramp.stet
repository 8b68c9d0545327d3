// The colors that stand for utilization.
import shading { Rgb, srgb }

// From no load to full capacity, evenly spaced. Blue and yellow would blend to gray, so there are
// stops between them.
const stops = [
  srgb(0x2446b8),
  srgb(0x1479d6),
  srgb(0x12a5cf),
  srgb(0x45bf9b),
  srgb(0xe9c400),
  srgb(0xf2a000),
  srgb(0xf07400),
  srgb(0xde4014),
  srgb(0xb3001b),
]

// No step is drawn with a member above capacity, so there is no color for one.
fn color(utilization: F64) -> Rgb {
  require 0 <= utilization <= 1

  position = utilization * F64(stops.size - 1)
  below = position.floor().to_int_clamped(0, stops.size - 2)
  stops[below].mix(stops[below + 1], F32(position - F64(below)))
}

// As in "#b3001b".
pub fn css_color(utilization: F64) -> Text {
  [red, green, blue, _] = color(utilization).opaque().to_packed().le_bytes()
  "#{Int(red).hex(2)}{Int(green).hex(2)}{Int(blue).hex(2)}"
}
