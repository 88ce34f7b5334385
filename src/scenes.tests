// What the scenes share. They run the real server on a simulated network, disk and clock, and each
// begins on Monday 2027-03-01.
import server/scenarios { TestClient, as_user }
import ./main

const manager_token = "token-for-the-manager"
const joiner_token = "token-for-the-joiner"

pub fn with_server(scene: fn()) {
  scenarios.run(
    main.main,
    settings: ["MANAGER_TOKENS=mary:{manager_token}", "JOINER_TOKENS=joe:{joiner_token}"],
    scene,
  )
}

pub fn manager() -> TestClient {
  as_user("mary").with_header("authorization", "Bearer {manager_token}")
}

pub fn joiner() -> TestClient {
  as_user("joe").with_header("authorization", "Bearer {joiner_token}")
}

pub const small_panel = `{"width_mm":{"min":800,"max":1000},"height_mm":{"min":1400,"max":1700}}`
