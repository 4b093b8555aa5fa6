// A flight as it was saved when all of its drops were on one fire.
part of flight

type TaskV1 = fill(source: Size) | drop | turn(Position)

data StopV1 { task: TaskV1, arrives: Minute, leaves: Minute }

data FlightV1 {
  aircraft: Size,
  fire: Size,
  from_base: Size,
  takes_off: Minute,
  stops: List<StopV1>,
  to_base: Size,
  lands: Minute,
}

pub FlightV1 is store.Row

fn StopV1.upgraded(self, fire: Size) -> Stop {
  task: Task = match @task {
    :fill(source) => :fill(source)
    :drop => :drop(fire)
    :turn(position) => :turn(position)
  }

  Stop { task, arrives: @arrives, leaves: @leaves }
}
