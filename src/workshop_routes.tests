import server/scenarios
import ./scenes { manager, put_workshop, with_server, workshop_settings }

with scenarios

test "the joiner sets the workshop's capacity and at least one day for visits" {
  with_server(() => {
    expect manager().get("/workshop").json_at("visit_days") == `["monday"]`
    expect put_workshop(2, ["friday"], 0).status() == 200
    expect put_workshop(2, [], 0).status() == 400
    expect manager().get("/workshop").body == workshop_settings(2, ["friday"], 0)
  })
}
