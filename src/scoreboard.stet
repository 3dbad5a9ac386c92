// The standings, as the cockpit, the results and the replay list them.
import extra/tui { Run }
import ./format
import ./layout { run }
import ./palette { gray, white }
import ./race { Standing }

pub fn lines(standings: [Standing]) -> List<List<Run>> {
  List.filled_by(standings.size, index => {
    standing = standings[index]
    color = palette.pilot_color(standing.rival)
    [
      run("{index + 1} "),
      run(format.pilot_name(standing.rival).pad_end(6), color, standing.rival is none),
      run(format.outcome(standing.outcome), if standing.rival is none { white } else { gray }),
    ]
  })
}
