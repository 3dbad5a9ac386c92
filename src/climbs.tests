import ./format
import ./geometry { whole }
import ./play
import ./race { Race }

test "a climb has its start, its length and its heights" {
  [climb] = find_climbs(play.second_on_day_109().app.race.player) else panic("there's one climb")
  expect format.clock(climb.first) == "6:32" and format.clock(climb.ticks()) == "4:04"
  expect whole(climb.height_in) == 446 and whole(climb.height_out) == 1284
  expect format.rate(climb.rate()) == "+3.4"
}

test "the average is over the time spent in all the climbs" {
  found = find_climbs(play.well_judged_on_day_72().app.race.player)
  expect found.map(climb => (whole(climb.height_in), whole(climb.height_out)))
    == [(633, 853), (345, 637)]
  expect average_rate(found).map(rate => format.rate(rate)) == "+1.7"
  expect average_rate([]) is none
}

test "climbs come after the tow, in order, and never overlap" {
  var race = Race.new(each(1, 84))
  race.run_out()
  for entry in race.entries {
    var previous = entry.flight.tow_ticks()
    for climb in find_climbs(entry.flight) {
      expect previous < climb.first < climb.last <= entry.flight.ticks()
      previous = climb.last
    }
  }
}
