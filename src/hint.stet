// The line under the map, on what matters most just now.
import ./glider { is_circling_bank }
import ./helm { Helm }
import ./senses { Senses }

pub fn line(senses: Senses, helm: Helm) -> Text {
  if senses.stage is :towed {
    if senses.altimeter < 300.0 {
      return "On tow. Wait for some height, then Space drops the line."
    }

    return "The tug climbs slower as it goes, and the clock is running. Space lets go."
  }

  is_circling = is_circling_bank(helm.bank else 0)
  if senses.way_home(helm.cruise).spare_on_glide_line() >= 0.0 {
    "Home is in range. Enter goes for it, and ↑ trades spare height for speed."
  } else if is_circling and senses.altimeter > senses.cloud_base - 120.0 {
    "The lift ends at the clouds. Enter heads on."
  } else if is_circling {
    "Space levels, Space again circles: edge toward the warmest part of the trail."
  } else if senses.gauge > 0.3 and senses.gauge_stage is :free {
    "Lift! Space starts a circle."
  } else if senses.altimeter < 300.0 {
    "You're low. ↓ slows you down and stretches the glide. Take any lift you find."
  } else {
    "Look for lift under birds, and upwind of small white clouds."
  }
}
