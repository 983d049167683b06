import ../rules/club { last_day_to_start }
import ../rules/season { full_battery }

test "any two of a season's sashes differ in tone, or by a sixth of the color wheel" {
  // Each number takes one message for its chat, and one to begin.
  for later in 0..last_day_to_start * full_battery / 2 {
    for earlier in 0..later {
      (one, other) = (sash_of(earlier), sash_of(later))
      expect one.lightness != other.lightness or 60 <= (one.hue - other.hue).abs() <= 300
    }
  }
}
