// The color of the light, from dawn at 0.0 to dusk at 1.0, and on into the night.
import math { pi }

pub data Color { red: F64, green: F64, blue: F64 }
pub data Light { zenith: Color, horizon: Color, gloom: F64 }

const dawn = Light { zenith: rgb(104, 140, 178), horizon: rgb(255, 208, 166), gloom: 0.14 }
const noon = Light { zenith: rgb(104, 178, 214), horizon: rgb(222, 243, 230), gloom: 0.0 }
const sunset = Light { zenith: rgb(84, 84, 146), horizon: rgb(255, 158, 102), gloom: 0.24 }
const night = Light { zenith: rgb(22, 28, 70), horizon: rgb(122, 84, 130), gloom: 0.46 }

fn rgb(red: Int, green: Int, blue: Int) -> Color {
  Color { red: F64(red), green: F64(green), blue: F64(blue) }
}

pub fn light_at(day: F64) -> Light {
  if day < 0.7 { return blend(dawn, noon, min(day / 0.25, 1.0)) }
  if day < 1.0 { return blend(noon, sunset, (day - 0.7) / 0.3) }
  blend(sunset, night, min((day - 1.0) / 0.1, 1.0))
}

// Returns the sun's x and y. It's behind the hills at both ends of the day.
pub fn sun_at(day: F64) -> (F64, F64) { (130.0 + 740.0 * day, 135.0 - 100.0 * (pi * day).sin()) }

pub fn mix(from: F64, to: F64, part: F64) -> F64 { from + (to - from) * part }

fn blend(from: Light, to: Light, part: F64) -> Light {
  Light {
    zenith: blend_color(from.zenith, to.zenith, part),
    horizon: blend_color(from.horizon, to.horizon, part),
    gloom: mix(from.gloom, to.gloom, part),
  }
}

fn blend_color(from: Color, to: Color, part: F64) -> Color {
  Color {
    red: mix(from.red, to.red, part).round(),
    green: mix(from.green, to.green, part).round(),
    blue: mix(from.blue, to.blue, part).round(),
  }
}

expect light_at(0.0) == dawn and light_at(0.5) == noon and light_at(1.0) == sunset
expect light_at(9.0).zenith == night.zenith
