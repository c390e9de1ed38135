// Red, green and blue, each from 0 to 255.
pub data Color { r: F64, g: F64, b: F64 }
pub Color is vector

pub fn rgb(code: Int) -> Color {
  Color { r: F64(code >> 16), g: F64((code >> 8) & 0xff), b: F64(code & 0xff) }
}

pub fn Color.mix(self, other: Color, share: F64) -> Color { self + (other - self) * share }

pub fn Color.css(self, opacity: F64 = 1.0) -> Text {
  "rgb({@r.round()} {@g.round()} {@b.round()} / {opacity.round_to(3)})"
}

expect rgb(0x102030).mix(rgb(0x3020ff), 0.5).css(opacity: 0.25) == "rgb(32 32 152 / 0.25)"
