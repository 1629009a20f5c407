// Scenes about reading the feed.
import server/scenarios
import /src/steps { add_many, set_up, team, with_server }

with scenarios

fn numbers(query: Str) -> List<Int> {
  reply = team().get("/events{query}")
  List.filled_by(reply.int_at("events.size"), i => reply.int_at("events.{i}.number"))
}

test "the feed comes 100 events at a time, unless it's given a limit from 1 to 1,000" {
  with_server(() => {
    set_up()
    _ = add_many(150)
    expect numbers("") == List.filled_by(100, i => 1 + i)
    expect numbers("?after=100") == List.filled_by(52, i => 101 + i)
    expect numbers("?after=999") == []
    for limit in [0, 1001] { expect team().get("/events?limit={limit}").status() == 400 }
  })
}
