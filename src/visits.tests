import server/scenarios
import ./scenes { joiner, manager, with_server }

with scenarios

test "the joiner sets the workshop's capacity and at least one day for visits" {
  with_server(() => {
    expect manager().get("/workshop").json_at("visit_days") == `["monday"]`
    workshop = `{"capacity":2,"visit_days":["friday"],"batch_wait_days":0}`
    expect joiner().put("/workshop", workshop).status() == 200
    expect joiner().put("/workshop", workshop.replace(`"friday"`, "")).status() == 400
    expect manager().get("/workshop").body == workshop
  })
}
