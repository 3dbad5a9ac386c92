// What a pilot can see. Nothing here says how strong any lift is. Heights are in meters.
import ./geometry { Vec, distance }

pub const cloud_sight = 7000.0
pub const glider_sight = 3000.0
pub const bird_sight = 2000.0

// There's lift all the way up to a young cloud. Under a mature one it's dying from the bottom up,
// and under a fading one it's gone from low down, and is dying above.
pub type Look = young | mature | fading

pub data Cloud { position: Vec, look: Look, radius: F64 }

// Birds or a glider, going round and round.
pub data Circler { position: Vec, height: F64 }

pub data Signs { clouds: List<Cloud> = [], birds: List<Circler> = [], gliders: List<Circler> = [] }

pub spec fn Signs.is_in_sight_of(self, eye: Vec) -> Bool {
  (every cloud in @clouds { distance(eye, cloud.position) <= 7000.0 })
    and (every flock in @birds { distance(eye, flock.position) <= 2000.0 })
    and (every other in @gliders { distance(eye, other.position) <= 3000.0 })
}
