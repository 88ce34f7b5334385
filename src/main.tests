// These tests run the real server on a simulated network, disk and clock.
import server/scenarios { anonymous, kill, start }

with scenarios

fn with_server(scene: fn()) { scenarios.run(main, scene) }

const small_panel = `{"width_mm":{"min":800,"max":1000},"height_mm":{"min":1400,"max":1700}}`

test "there can be 50 panels, and they survive a crash" {
  with_server(() => {
    for i in 0..50 {
      expect anonymous().put("/panels/p{i}", small_panel).status() == 200
    }

    kill()
    start([])
    expect anonymous().put("/panels/p0", small_panel).status() == 200
    expect anonymous().put("/panels/p50", small_panel).status() == 409
  })
}

test "a panel needs a plain name and a sensible size" {
  with_server(() => {
    expect anonymous().put("/panels/Small", small_panel).status() == 404
    expect anonymous().put("/panels/small", small_panel.replace("800", "1001")).status() == 400
    expect anonymous().put("/panels/small", small_panel.replace("800", "0")).status() == 400
  })
}
