// Where the player is in the replay of a flight.
import ./advice { FinalGlide }
import ./debrief { Debrief, Miss }
import ./glider

// Why the player can't take over at a moment.
pub type Hindrance = on_tow | flight_over

pub data Refusal { tick: Size, reason: Hindrance }

pub type Replay {
  pub readonly debrief: Debrief,
  pub readonly end: Size,
  pub readonly tick: Size = 0,
  // The miss that was stepped to, until the replay moves on. Two misses can share a tick.
  chosen: Size? = none,
  // This stays while the replay plays on, so that there's time to read it.
  pub readonly refusal: Refusal? = none,
}
  claim @tick <= @end

pub fn Replay.new(take debrief: Debrief, end: Size) -> Replay { Replay { debrief, end } }

// Moves forward or back, and stops at either end.
pub fn Replay.play(edit self, ticks: Int) {
  @tick = (@tick + ticks).clamp(0, @end)
  @chosen = none
}

// The same, when it's the player who moves it.
pub fn Replay.seek(edit self, ticks: Int) {
  @play(ticks)
  @refusal = none
}

pub fn Replay.refuse(edit self, reason: Hindrance) { @refusal = Refusal { tick: @tick, reason } }

pub fn Replay.to_next_miss(edit self) {
  index = @miss_index()
  is_there = @debrief.misses.get(index)?.tick == @tick
  @choose(if is_there { index + 1 } else { index })
}

pub fn Replay.to_previous_miss(edit self) { @choose(@miss_index() - 1) }

// The index of the miss at this moment, or else of the first that's still to come.
fn Replay.miss_index(self) -> Size {
  @chosen else @debrief.misses.count(miss => miss.tick < @tick)
}

// Does nothing if there's no such miss.
fn Replay.choose(edit self, index: Int) {
  miss = @debrief.misses.get(index) else return
  @seek(miss.tick - @tick)
  @chosen = index
}

// The miss that's being passed, if there's one within 20 seconds.
pub fn Replay.current_miss(self) -> Miss? {
  if @chosen is some(index) { return @debrief.misses[index] }
  miss = try @debrief.misses.min_by(miss => (miss.tick - @tick).abs())
  if (miss.tick - @tick).abs() <= 20 * glider.ticks_per_second { miss } else { none }
}

pub fn Replay.advised_glide(self) -> FinalGlide? {
  if @debrief.advice is :go(glide, _) { glide } else { none }
}

// A miss that was stepped to comes first, if it shares that moment.
pub fn Replay.is_at_advised_glide(self) -> Bool {
  @chosen is none and @advised_glide()?.start == @tick
}
