// The state of the game. This module knows nothing about the screen.
import ./helm { Helm }
import ./race { Race }

// How fast the race runs. A tick is a quarter of a second.
pub table Pace | title: Str | beat: Duration | ticks: Int {
  slow         | "2×"       | 125ms          | 1
  usual        | "4×"       | 62500us        | 1
  fast         | "8×"       | 62500us        | 2
  rushed       | "16×"      | 62500us        | 4
}

pub table Zoom | title: Str {
  near         | "near"
  course       | "course"
  range        | "range"
  close        | "close"
}

pub data App {
  race: Race,
  helm: Helm = Helm.new(),
  pace: Pace = :usual,
  zoom: Zoom = :near,
  is_paused: Bool = false,
}

pub fn App.new(day: Int) -> App { App { race: Race.new(day) } }

pub fn App.next_zoom(edit self) { @zoom = Zoom.all[(Int(@zoom) + 1) % Zoom.all.size] }

// Moves the race on by one beat of its pace.
pub fn App.beat(edit self) {
  for _ in 0..@pace.ticks {
    point = @race.player.progress.next_point() else break
    @race.advance(@helm.controls(point))
  }
}
