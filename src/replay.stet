// Where the player is in the replay of a flight.
import ./debrief { Debrief, Miss }
import ./glider

pub type Replay {
  pub readonly debrief: Debrief,
  pub readonly end: Size,
  pub readonly tick: Size = 0,
}
  claim @tick <= @end

pub fn Replay.new(take debrief: Debrief, end: Size) -> Replay { Replay { debrief, end } }

// Moves forward or back, and stops at either end.
pub fn Replay.seek(edit self, ticks: Int) { @tick = (@tick + ticks).clamp(0, @end) }

pub fn Replay.to_next_miss(edit self) {
  miss = @debrief.misses.first_where(miss => miss.tick > @tick) else return
  @seek(miss.tick - @tick)
}

pub fn Replay.to_previous_miss(edit self) {
  miss = @debrief.misses.last_where(miss => miss.tick < @tick) else return
  @seek(miss.tick - @tick)
}

// The miss that's being passed, if there's one within 20 seconds.
pub fn Replay.current_miss(self) -> Miss? {
  miss = try @debrief.misses.min_by(miss => (miss.tick - @tick).abs())
  if (miss.tick - @tick).abs() <= 20 * glider.ticks_per_second { miss } else { none }
}
