import ./group_file { read_group }

const neighbors = """
  travel Elm Oak 5 7
  travel Oak work 20 30
  person Ann
    home Elm
    hours mon 9:00-17:00
  person Bob
    home Oak
    hours mon 8:50-17:15
  person Cy
    home Oak
    hours mon 9:05-16:45
  """

fn times_of(way: Way, riders: [PersonId]) -> Text {
  group = read_group(neighbors)
  trip = timetable(group, :mon, way, riders)
  stops = trip.stops.map(stop => {
    "{group.people[stop.person].name} {clock.time_text(:mon, stop.time)}"
  })

  "{stops.join(", ")}, work {clock.time_text(:mon, trip.at_work)}"
}

test times_of {
  :to_work, [0]       => "Ann 08:35, work 09:00"
  :home, [0]          => "Ann 17:37, work 17:00"
  :to_work, [0, 1, 2] => "Ann 08:25, Bob 08:30, Cy 08:30, work 08:50"
  :home, [0, 1, 2]    => "Ann 17:52, Bob 17:45, Cy 17:45, work 17:15"
  :to_work, [2, 0]    => "Cy 08:28, Ann 08:35, work 09:00"
}
