import ./samples { lake, north, valley }

// The first minute and the last.
fn ends_of(minutes: BitSet) -> (Int, Int)? { (try minutes.first_from(0), try minutes.last()) }

fn outlooks(scenario: Scenario, now: Minute = 540) -> List<Outlook> {
  of_fires(scenario, Chart(scenario), now, [])
}

test "a fire is coverable from the first possible drop until the last" {
  var scenario = valley(1)
  scenario.fires[0].ends = scenario.sunset
  expect ends_of(outlooks(scenario, now: 600)[0].coverable) == (612, 1_160)

  scenario.fires[0].position = north(75)
  expect outlooks(scenario)[0].coverable.is_empty()
}

test "the first possible drop may be from other water than the shortest circuit's" {
  var scenario = valley(1)
  scenario.sources.push(lake("Pond", 12))
  expect outlooks(scenario, now: 600)[0].coverable.first_from(0) == 612
}

test "the pace is sustainable while there's relief for those on station" {
  expect outlooks(valley(2))[0].sustainable.is_empty()

  var scenario = valley(3)
  scenario.aircraft[2].duty_ends = 900
  expect ends_of(outlooks(scenario)[0].sustainable) == (600, 860)
}

test "a second fire takes its share of the fleet while it burns" {
  var scenario = valley(3)
  scenario.fires.push(Fire { ..scenario.fires[0], starts: 800 })
  found = outlooks(scenario)
  expect ends_of(found[0].sustainable) == (600, 799) and found[1].sustainable.is_empty()
}

test "without room for circuits, it takes an aircraft for each drop in a turnaround" {
  // A single drop takes 22 minutes and a refueling 30, and the pace is 5.
  var scenario = valley(each(10, 11))
  if each(true, false) { scenario.fires[0].limit = 1 } else { scenario.sources[0].limit = 1 }
  expect outlooks(scenario)[0].sustainable.is_empty() == (scenario.aircraft.size == 10)
}
