// The state of the game. This module knows nothing about the screen.
import ./analysis { Analysis }
import ./debrief { Debrief }
import ./helm { Helm }
import ./race { Placing, Race }
import ./replay { Replay }

// How fast the race runs. A tick is a quarter of a second.
pub table Pace | title: Str | beat: Duration | ticks: Int {
  slow         | "2×"       | 125ms          | 1
  usual        | "4×"       | 62500us        | 1
  fast         | "8×"       | 62500us        | 2
  rushed       | "16×"      | 62500us        | 4
}

pub table Zoom | title: Str {
  near         | "near"
  course       | "course"
  range        | "range"
  close        | "close"
}

pub data App {
  race: Race,
  helm: Helm = Helm.new(),
  helms: List<Helm> = [],        // the one that flew each of the player's ticks so far
  real_result: Placing? = none,  // while this flight is only practice
  pace: Pace = :usual,
  zoom: Zoom = :near,
  is_paused: Bool = false,
  // The card is the briefing until the flight is over, and then the results. It stops the clock.
  shows_card: Bool = true,
  replay: Replay? = none,      // there's none until the player's flight is over
  analysis: Analysis? = none,  // while it's open, over the results or the replay
}

// For claims, which can't call a method that edits.
fn after_tick(take race: Race, helm: Helm) -> Race {
  point = race.player.progress.next_point() else panic("the flight would be over")
  race.advance(helm.controls(point))
  race
}

// A day's race, with the rivals and all, once each of these helms has flown the player for a tick.
spec fn flown_by(day: Int, helms: [Helm]) -> Race {
  last = helms.last() else return Race.new(day)
  after_tick(flown_by(day, helms[..helms.size - 1]), last)
}

pub fn App.new(day: Int) -> App {
  claim identical(result.race, flown_by(day, result.helms)) and result.real_result is none

  App { race: Race.new(day) }
}

pub fn App.next_zoom(edit self) { @zoom = Zoom.all[(Int(@zoom) + 1) % Zoom.all.size] }

pub fn App.open_analysis(edit self) {
  replay = @replay else panic("the flight isn't over")
  @analysis = Analysis.of(@race, replay.debrief)
}

// Shows the replay at a moment, paused.
pub fn App.show_moment(edit self, tick: Size) {
  edit replay = @replay else panic("the flight isn't over")
  replay.seek(tick - replay.tick)
  @analysis = none
  @shows_card = false
  @is_paused = true
}

// Moves the race or the replay on by one beat of its pace.
pub fn App.beat(edit self) {
  // Time alone never drops the line, or opens the replay on a flight that's still going on.
  claim identical(@helm, old @helm)
  claim if old @race.player.glider.stage is :towed and not @helm.has_released {
    @race.player.glider.stage is :towed
  }

  // Once the player has let go, the line does drop.
  claim if old @replay is none and not (old @race).player.is_over() and @helm.has_released {
    @race.player.glider.stage is not :towed
  }

  claim if old @replay is none and @replay is not none {
    @race.player.is_over() and every entry in @race.entries { entry.flight.is_over() }
  }

  // The race depends on nothing but its day and the helms, whose record only gains the one that's
  // set.
  spec day = old @race.day
  claim @race.day == day and identical(@helms[..old @helms.size], old @helms)
  claim every helm in @helms[old @helms.size..] { identical(helm, @helm) }
  claim if @replay is none and identical(old @race, flown_by(day, old @helms)) {
    identical(@race, flown_by(day, @helms))
  }

  // Practice stays practice, whatever its ending.
  claim identical(@real_result, old @real_result)

  if edit @replay is some(replay) { return replay.play(@pace.ticks) }
  for done in 0..@pace.ticks {
    invariant if done > 0 and not (old @race).player.is_over() and @helm.has_released {
      @race.player.glider.stage is not :towed
    }

    fly_tick(edit @race, @helm)
    @helms.push(@helm)
    if @race.player.is_over() { return @end_flight() }
  }
}

fn fly_tick(edit race: Race, helm: Helm) {
  point = race.player.progress.next_point() else panic("the flight would be over")
  race.advance(helm.controls(point))
}

// Hands the player the controls at the replay's moment, as practice, or says why it can't.
pub fn App.take_over(edit self) {
  // It's refused just on tow and at the end, and then nothing starts.
  claim if old @replay is some(replay) {
    (@replay is none)
      == (replay.tick < replay.end
        and (old @race).player.track[replay.tick].glider.stage is not :towed)
  }

  claim if @replay is not none { identical(self, App { ..old self, replay: @replay }) }

  // Otherwise the whole race is as the helms up to that moment left it.
  claim if @replay is none and old @replay is some(replay) {
    identical(@helms, (old @helms)[..replay.tick])
      and identical(@helm, @helms[replay.tick - 1])
      and identical(@race, flown_by(old @race.day, @helms))
  }

  // It's then practice, and the real result is that of the last race that wasn't.
  claim if @replay is none {
    identical(@real_result, some(old @real_result else (old @race).placing()))
  }

  edit replay = @replay else panic("the flight isn't over")
  tick = replay.tick
  if tick == replay.end { return replay.refuse(:flight_over) }
  if @race.player.track[tick].glider.stage is :towed { return replay.refuse(:on_tow) }
  if @real_result is none { @real_result = @race.placing() }

  // Flying it again from takeoff brings back everything, even what the rivals had in mind.
  @helms.truncate(tick)
  @race = Race.new(@race.day)
  for index, helm in @helms {
    invariant identical(@race, flown_by(old @race.day, @helms[..index]))

    fly_tick(edit @race, helm)
  }

  // This is the helm as the clock reached that moment, before any key that was pressed then.
  @helm = @helms[tick - 1]
  @replay = none
  @pace = :usual
  @is_paused = true
}

pub fn App.is_practice(self) -> Bool { @real_result is not none }

fn App.end_flight(edit self) {
  @race.run_out()
  @replay = Replay.new(Debrief.of(@race.player, @race.sky), @race.player.ticks())
  @pace = :rushed
  @shows_card = true
}
