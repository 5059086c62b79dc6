import server/scenarios { anonymous }
import ./main { with_server }

with scenarios

test "a new server has no competitions" {
  with_server(() => {
    expect anonymous().get("/competitions").int_at("items.size") == 0
  })
}
