// These tests run the real server on a simulated network, disk and clock. It starts on Monday
// 2027-03-01, at six in the morning in Brazil.
import server/scenarios { TestClient, anonymous, as_user, kill, start }

const team_token = "a-token-for-the-design-system-team"

fn with_server(scene: fn()) {
  scenarios.run(main, settings: ["TEAM_TOKENS=team:{team_token}"], scene)
}

fn team() -> TestClient {
  as_user("team").with_header("authorization", "Bearer {team_token}")
}

const quarterly = `{"billing_dates":["2026-10-01","2027-01-01","2027-04-01","2027-07-01"],`
  + `"terms":[{"from":"2026-10-01","price":270.00}]}`

test "the contract is checked, kept from strangers, and outlasts a crash" with scenarios {
  with_server(() => {
    expect team().get("/contract").status() == 404
    expect anonymous().put("/contract", quarterly).status() == 401
    expect team().put("/contract", quarterly.replace("270.00", "270.005")).status() == 400
    expect team().put("/contract", quarterly.replace("2027-07", "2027-02")).text_at("error")
      == "dates_out_of_order"
    expect team().put("/contract", quarterly).status() == 204

    kill()
    start([])
    expect team().get("/contract").json_at("terms.0.price") == "270.00"
  })
}
