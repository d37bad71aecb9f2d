// Colors, and the light that falls on them.
import ../house/space { Point }

// Each part runs from 0 to 1 for a paint, and may be more than that for a light.
pub data Color { red: F64, green: F64, blue: F64 }
pub Color is vector

pub fn hex(code: Int) -> Color {
  Color { red: F64(code >> 16), green: F64((code >> 8) & 0xff), blue: F64(code & 0xff) } / 255.0
}

pub fn Color.under(self, light: Color) -> Color {
  Color { red: @red * light.red, green: @green * light.green, blue: @blue * light.blue }
}

pub fn Color.css(self) -> Text { "rgb({byte(@red)},{byte(@green)},{byte(@blue)})" }

fn byte(share: F64) -> Int { (share * 255.0).to_int_clamped(0, 255) }

// A light is half as bright at `reach` meters.
pub data Light { at: Point, color: Color, reach: F64 }

const night = hex(0x141a2e)

pub fn lantern(at: Point) -> Light { Light { at, color: hex(0xffd9a3), reach: 2.1 } }

pub fn lamp(at: Point, brightness: F64) -> Light {
  Light { at, color: hex(0xffc582) * brightness, reach: 2.1 }
}

pub fn candles(at: Point) -> Light { Light { at, color: hex(0xff9f4d), reach: 2.1 } }

pub fn moon(at: Point) -> Light { Light { at, color: hex(0x5f86d6) * 0.55, reach: 1.8 } }

pub fn Light.on(self, point: Point) -> Color {
  offset = point - @at
  spread = 1.0 + 0.41 * offset.dot(offset) / (@reach * @reach)
  @color / (spread * spread)
}

// In the dark, everything fades to black between these distances from the listener, in meters.
const clear_sight = 2.0
const furthest_sight = 3.15

// `fades_from` is where the listener is, if it's dark.
pub data Lighting { lights: List<Light>, fades_from: Point? = none }

// How well a point shows, from 0 to 1.
pub fn Lighting.visibility(self, point: Point) -> F64 {
  distance = (point - (@fades_from else return 1.0)).flat().length()
  ((furthest_sight - distance) / (furthest_sight - clear_sight)).clamp(0.0, 1.0)
}

pub fn Lighting.on(self, point: Point) -> Color {
  var total = night
  for light in @lights { total = total + light.on(point) }
  total * @visibility(point)
}
