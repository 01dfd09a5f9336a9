// Colors, as they're stored and as they're averaged.
import colors

// A color as a picture file holds it, in sRGB.
pub data Pixel { red: u8, green: u8, blue: u8 }

// A color in linear light, with each channel from 0 to 1. Averaging sRGB values instead would make
// a texture darker as it moves away.
pub data Rgb { red: F32, green: F32, blue: F32 }

pub Rgb is vector

// Takes sRGB channels from 0 to 255, which needn't be whole.
pub fn Rgb.from_srgb(red: F64, green: F64, blue: F64) -> Rgb {
  Rgb { red: decode(red), green: decode(green), blue: decode(blue) }
}

pub fn Pixel.light(self) -> Rgb { Rgb.from_srgb(F64(@red), F64(@green), F64(@blue)) }

pub fn Rgb.pixel(self) -> Pixel {
  Pixel { red: to_byte(@red), green: to_byte(@green), blue: to_byte(@blue) }
}

fn decode(srgb: F64) -> F32 { F32(colors.srgb_to_linear(srgb / 255.0)) }
fn encode(channel: F32) -> F64 { 255.0 * colors.linear_to_srgb(channel) }

fn to_byte(channel: F32) -> u8 {
  u8(encode(channel).round().to_int(0, 255) else panic("a mix of colors is a color"))
}

test "a pixel comes back from linear light unchanged" {
  level = u8(each(0..256))
  pixel = Pixel { red: level, green: 255 - level, blue: level / 2 }
  expect pixel.light().pixel() == pixel
}

test "colors are averaged channel by channel, in linear light" {
  orange = Pixel { red: 255, green: 100, blue: 0 }.light()
  azure = Pixel { red: 0, green: 100, blue: 255 }.light()
  expect ((orange + azure) / 2).pixel() == Pixel { red: 188, green: 100, blue: 188 }
}
