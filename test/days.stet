// The largest exercises that the limits allow, for the scripts.
import json
import random { Rng }
import ./driver { Session, helicopter, north }

// `degrees` is the size of the square that the places are scattered over.
pub table Shape | degrees: F64 | limit: Int | pace: Int | endurance: Int | refuel: Int {
  country       | 2.5          | 6          | 5         | 180            | 30
  crowded       | 0.5          | 1          | 1         | 180            | 1
  hopping       | 0.1          | 80         | 1         | 12             | 1
  nonstop       | 0.0          | 80         | 1         | 720            | 1
  scattered     | 2.0          | 2          | 1         | 25             | 1
}

fn place(edit rng: Rng, shape: Shape, index: Int) -> json.Writer {
  json.object()
    .put("name", "n{index}")
    .put("lat", 38.5 + rng.float() * shape.degrees)
    .put("lon", -9.0 + rng.float() * shape.degrees)
}

pub fn enter(edit session: Session, shape: Shape) -> Text {
  id = session.create_exercise()
  var rng = random.new(1)
  for i in 0..40 {
    _ = session.call("POST", "/exercises/{id}/bases", place(edit rng, shape, i).finish())
    source = place(edit rng, shape, i).put("suits", ["helicopter"]).put("limit", shape.limit)
    _ = session.call("POST", "/exercises/{id}/sources", source.finish())
  }

  for i in 0..80 {
    aircraft = helicopter(i, "n{i % 40}", 180 + i)
      .put("endurance_minutes", shape.endurance)
      .put("fill_minutes", 1)
      .put("refuel_minutes", shape.refuel)
    _ = session.call("POST", "/exercises/{id}/aircraft", aircraft.finish())
  }

  for i in 0..20 {
    fire = place(edit rng, shape, i).put("limit", shape.limit).put("drop_every_minutes", shape.pace)
    _ = session.call("POST", "/exercises/{id}/fires", fire.finish())
  }

  id
}

// Once its lake closes, the fleet has to queue for ponds that have room for one. Places are in
// degrees north of the base, and all but `quick_count` of the aircraft are slow to fill.
pub data Queue {
  ponds: List<F64>,
  fire_spacing: F64,
  paces: [Int; 2],
  quick_count: Int,
  slow_fill: Int,
}

const one_far_pond = Queue {
  ponds: [0.8],
  fire_spacing: 0.005,
  paces: [2, 10],
  quick_count: 10,
  slow_fill: 30,
}

fn draw_queue(edit rng: Rng) -> Queue {
  reach = [0.3, 0.8, 0.8][rng.below(3)]
  Queue {
    ponds: List.filled_by([1, 3, 10, 39][rng.below(4)], _ => reach * (0.8 + 0.2 * rng.float())),
    fire_spacing: [0.0, 0.001, 0.005][rng.below(3)],
    paces: [1 + rng.below(2), 1 + rng.below(10)],
    quick_count: 5 + rng.below(40),
    slow_fill: [3, 30, 60, 120][rng.below(4)],
  }
}

// Returns the exercise's id.
pub fn close_lake(edit session: Session, queue: Queue) -> Text {
  id = session.create_exercise()
  _ = session.call("POST", "/exercises/{id}/bases", north("Base", 0.0).finish())
  for i, degrees in queue.ponds {
    pond = north("n{i}", degrees).put("suits", ["helicopter"]).put("limit", 1)
    _ = session.call("POST", "/exercises/{id}/sources", pond.finish())
  }

  lake = north("Lake", 0.02).put("suits", ["helicopter"]).put("limit", 80)
  _ = session.call("POST", "/exercises/{id}/sources", lake.finish())
  for i in 0..80 {
    (endurance, fill, refuel) = if i < queue.quick_count {
      (60, 1, 1)
    } else {
      (90 + queue.slow_fill, queue.slow_fill, 60)
    }

    aircraft = helicopter(i, "Base", 200 + i * 37 % 100)
      .put("endurance_minutes", endurance)
      .put("fill_minutes", fill)
      .put("refuel_minutes", refuel)
    _ = session.call("POST", "/exercises/{id}/aircraft", aircraft.finish())
  }

  for i in 0..20 {
    fire = north("n{i}", queue.fire_spacing * F64(i))
      .put("limit", 3)
      .put("drop_every_minutes", queue.paces[i % 2])
    _ = session.call("POST", "/exercises/{id}/fires", fire.finish())
  }

  _ = session.call("PUT", "/exercises/{id}/sources/Lake/closure")
  id
}

pub fn queues() -> List<Queue> {
  var rng = random.new(1)
  List.filled_by(8, _ => draw_queue(edit rng)) + [one_far_pond]
}
