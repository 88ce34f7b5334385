import server/scenarios { anonymous, kill, start }
import ./scenes { joiner, manager, small_panel, with_server }

with scenarios

test "there can be 50 panels, and they survive a crash" {
  with_server(() => {
    for i in 0..50 {
      expect joiner().put("/panels/p{i}", small_panel).status() == 200
    }

    kill()
    start([])
    expect joiner().put("/panels/p0", small_panel).status() == 200
    expect joiner().put("/panels/p50", small_panel).status() == 409
  })
}

test "a panel needs a plain name and a sensible size" {
  with_server(() => {
    expect joiner().put("/panels/Small", small_panel).status() == 404
    expect joiner().put("/panels/small", small_panel.replace("800", "1001")).status() == 400
    expect joiner().put("/panels/small", small_panel.replace("800", "0")).status() == 400
  })
}

test "the joiner keeps the panels, the manager sees them, and a stranger does neither" {
  with_server(() => {
    expect manager().put("/panels/small", small_panel).status() == 403
    expect anonymous().put("/panels/small", small_panel).status() == 401
    expect joiner().put("/panels/small", small_panel).status() == 200
    expect manager().get("/panels").int_at("panels.0.width_mm.max") == 1000
    expect anonymous().get("/panels").status() == 401

    expect joiner().delete("/panels/small").status() == 204
    expect joiner().delete("/panels/small").status() == 404
    expect manager().get("/panels").int_at("panels.size") == 0
  })
}
