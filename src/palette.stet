// The game's colors. The ground is kept dark, so that the trail and the clouds stand out on it.
import extra/tui { Style }
import ./land { Ground }
import ./picture { Rgb, rgb }
import ./pilot { Rival }

pub const white = rgb(255, 255, 255)
pub const black = rgb(0, 0, 0)
pub const gray = rgb(150, 158, 168)
pub const background = rgb(20, 24, 32)
pub const unlit = rgb(62, 68, 82)
pub const course_color = rgb(255, 140, 235)
pub const bird_color = rgb(255, 225, 170)
pub const range_color = rgb(110, 230, 255)
pub const miss_color = rgb(255, 215, 90)

// These are close to colors that a 256-color terminal has, where duller ones would turn gray.
pub table ground_color(ground: Ground) -> Rgb {
  :wheat  => rgb(132, 122, 28)
  :plowed => rgb(120, 86, 22)
  :meadow => rgb(34, 98, 26)
  :forest => rgb(14, 60, 30)
  :lake   => rgb(20, 80, 130)
}

// The player is none.
pub fn pilot_color(rival: Rival?) -> Rgb {
  match rival {
    none => white
    some(:ines) => rgb(255, 160, 150)
    some(:mabel) => rgb(205, 175, 255)
    some(:otto) => rgb(150, 255, 205)
  }
}

// From strong sink to a strong climb, in meters a second.
pub const climb_scale: [(F64, Rgb); 8] = [
  (-3.5, rgb(60, 110, 255)),
  (-1.5, rgb(120, 165, 230)),
  (-0.3, rgb(120, 210, 190)),
  (0.5, rgb(90, 230, 90)),
  (1.5, rgb(250, 240, 70)),
  (2.5, rgb(255, 155, 40)),
  (3.5, rgb(255, 60, 60)),
  (4.5, rgb(255, 50, 190)),
]

pub fn climb_color(climb: F64) -> Rgb {
  var color = climb_scale[0].1
  for i in 1..climb_scale.size {
    (low, high) = (climb_scale[i - 1].0, climb_scale[i].0)
    color = color.mix(climb_scale[i].1, (climb - low) / (high - low))
  }

  color
}

// For all text that isn't part of a picture.
pub fn ink(color: Rgb, bold: Bool = false) -> Style {
  Style { color: color.color(), background: background.color(), bold }
}

expect climb_color(-9.0) == rgb(60, 110, 255) and climb_color(1.5) == rgb(250, 240, 70)
