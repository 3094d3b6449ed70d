// The time of day, and the colors that depend on it.
import ../yard/yard { Yard }
import ./brush { cream, ink }

// `edge` is for what's thin or dark and has to show against the sky, such as the cable or a tire.
pub table Light | edge: Str | cloud: Str                | haze: Str | far_heap: Str | near_heap: Str {
  sunset        | ink       | "rgb(255 205 160 / 0.15)" | "#dd9268" | "#d98d63"     | "#bd7357"
  night         | cream     | "rgb(255 205 160 / 0.04)" | "#2a1a1f" | "#2a1a1f"     | "#1b1115"
}

pub fn Light.of(yard: Yard) -> Light {
  if yard.shift is none { :sunset } else { :night }
}

// From the top down. Even at night there's no blue in it.
pub table Light.sky(self) -> [Str; 4] {
  :sunset => ["#3d2439", "#8a4048", "#e0845a", "#fbd08f"]
  :night  => ["#0a070b", "#130c14", "#24151f", "#4a2a2c"]
}
