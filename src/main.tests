// These tests run the real server on a simulated network, disk and clock.
import server/scenarios { TestClient, anonymous, as_user, kill, start }

const technician_token = "a-technicians-long-token"

fn with_server(scene: fn()) {
  scenarios.run(main, settings: ["TECHNICIANS=tess:{technician_token}"], scene)
}

fn with_key(name: Str, key: Str) -> TestClient {
  as_user(name).with_header("authorization", "Bearer {key}")
}

fn technician() -> TestClient { with_key("tess", technician_token) }

test "a technician registers a station once, and it survives a crash" with scenarios {
  with_server(() => {
    expect anonymous().post("/stations", `{"code":"WEL"}`).status() == 401
    expect technician().post("/stations", `{"code":"wel"}`).status() == 400
    expect technician().post("/stations", `{"code":"WEL"}`).status() == 201

    kill()
    start([])
    expect technician().post("/stations", `{"code":"WEL"}`).status() == 409
  })
}
