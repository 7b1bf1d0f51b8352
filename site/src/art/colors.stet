import ../history/laps { Lap }

pub const ink = "#2b1d45"
pub const cream = "#fff6e3"
pub const lamplight = "#ffe28a"
pub const timber = "#e0a565"
pub const dark_timber = "#8a5440"
pub const red = "#f0484f"
pub const leaf = "#3cb56e"

// The patches of the picnic blanket, which go on to be the flags of the bunting.
pub const patches: List<Text> = ["#f0484f", "#ffd23f", "#2fb2e8", "#fff6e3", "#4fd08a", "#ff8fc7"]

pub fn patch(index: Int) -> Str { patches[index.floor_mod(patches.size)] }

pub data Dusk { overhead: Literal, middle: Literal, horizon: Literal }

// Neighboring laps have unlike skies, so that each stands out from the one around it.
pub table dusk(lap: Lap) -> Dusk {
  0 => Dusk { overhead: "#17154a", middle: "#6a3aa0", horizon: "#ff9a76" }
  1 => Dusk { overhead: "#0a2547", middle: "#1b7c96", horizon: "#ffe0a0" }
  2 => Dusk { overhead: "#1b1650", middle: "#4a55c8", horizon: "#f7a8d8" }
  3 => Dusk { overhead: "#2e1045", middle: "#a83878", horizon: "#ffb35c" }
  4 => Dusk { overhead: "#081f4a", middle: "#2466c4", horizon: "#9af5e0" }
  5 => Dusk { overhead: "#351238", middle: "#b8474a", horizon: "#ffd36b" }
  6 => Dusk { overhead: "#1f1758", middle: "#7d4bcc", horizon: "#ffb3c7" }
  7 => Dusk { overhead: "#0c2d45", middle: "#2a8c8a", horizon: "#fff0b0" }
  8 => Dusk { overhead: "#2a2c6b", middle: "#c56d8e", horizon: "#ffe39a" }
}

// Both colors are written as "#rrggbb", and `share` is how much there is of the second.
pub fn mix(first: Str, second: Str, share: F64) -> Text {
  var mixed = "#"
  for at in [1, 3, 5] {
    level = channel(first, at) * (1 - share) + channel(second, at) * share
    mixed.add(level.round().to_int_clamped(low: 0, high: 255).hex(2))
  }

  mixed
}

fn channel(color: Str, at: Int) -> F64 {
  F64(color[at..at + 2].parse_digits(16) else panic("a color must be written as #rrggbb"))
}

pub fn shaded(color: Str, share: F64 = 0.28) -> Text { mix(color, "#3a1f78", share) }

expect mix("#000000", "#ff8002", 0.5) == "#804001"
