// The scene's colors, from the dead of night to sunrise.
import ../rules/vector { mix }

pub data Color { red: F64, green: F64, blue: F64 }

pub fn rgb(hex: Int) -> Color {
  Color { red: F64(hex >> 16), green: F64((hex >> 8) & 0xff), blue: F64(hex & 0xff) }
}

pub fn Color.toward(self, other: Color, share: F64) -> Color {
  Color {
    red: mix(@red, other.red, share),
    green: mix(@green, other.green, share),
    blue: mix(@blue, other.blue, share),
  }
}

pub fn Color.css(self, opacity: F64 = 1.0) -> Text {
  "rgb({@red.round()} {@green.round()} {@blue.round()} / {opacity.to_fixed(3)})"
}

pub table Paint | night: Int | first_light: Int | sunrise: Int {
  zenith        | 0x0d1840   | 0x2c2c68         | 0x3d6cb4
  mid_sky       | 0x2d4886   | 0x7d5c9c         | 0xb9a3c6
  horizon       | 0x7f9bce   | 0xf2907e         | 0xffc880
  far_hill      | 0x5872ac   | 0x96709c         | 0xd9a09c
  near_hill     | 0x3d548e   | 0x68548a         | 0xa47c9a
  pine          | 0x273a6e   | 0x443a6e         | 0x6c5a86
  snow          | 0x9fb4de   | 0xcdaecb         | 0xffeadb
  deep_snow     | 0x4a5f9a   | 0x6c6198         | 0xa9a0cc
  bark          | 0x0d0d1e   | 0x1d1226         | 0x36202c
  rim           | 0x55669e   | 0x9c6480         | 0xf5a868
  ice           | 0x8fd4ff   | 0x9cc4ff         | 0x58bcff
  deep_ice      | 0x2b8ff0   | 0x4a94f8         | 0x4fb0ff
  shine         | 0xf2fbff   | 0xfff0f6         | 0xffffff
}

// All that a hint shows is in this green, which nothing else is. style.css has it too.
pub const hint_color = rgb(0x9dffc8)

// `dawn` runs from 0 at night to 1 when the sun is up.
pub data Light { dawn: F64 }

pub fn Light.color(self, paint: Paint) -> Color {
  if @dawn < 0.5 {
    rgb(paint.night).toward(rgb(paint.first_light), @dawn * 2.0)
  } else {
    rgb(paint.first_light).toward(rgb(paint.sunrise), @dawn * 2.0 - 1.0)
  }
}

pub fn Light.css(self, paint: Paint, opacity: F64 = 1.0) -> Text {
  @color(paint).css(opacity: opacity)
}

// How strongly the stars show, and how strongly the sun does.
pub fn Light.darkness(self) -> F64 { max(1.0 - @dawn * 1.7, 0.0) }
pub fn Light.sunshine(self) -> F64 { max((@dawn - 0.4) / 0.6, 0.0) }

expect Light { dawn: 0.0 }.css(:bark) == "rgb(13 13 30 / 1.000)"
expect Light { dawn: 1.0 }.css(:shine, opacity: 0.5) == "rgb(255 255 255 / 0.500)"
