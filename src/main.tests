// These tests run the real server on a simulated network, disk and clock.
import server/access_test { Customer }
import server/request_search
import server/scenarios { TestClient, anonymous, as_user, kill, start }

fn with_server(scenario: fn()) { scenarios.run(main, scenario) }

fn enter(path: Str, name: Str) -> TestClient {
  as_user(name).with_login(anonymous().post(path, "name={name}&password={name}+password", :form))
}

fn sign_up(name: Str) -> TestClient { enter("/join", name) }

test "a prize is started once for each idempotency key, even across a crash" with scenarios {
  with_server(() => {
    sam = sign_up("sam").with_header("idempotency-key", "k")
    first = sam.post("/prizes", `{"name":"The Quill"}`)
    expect first.status() == 201

    kill()
    start([])
    expect sam.post("/prizes", `{"name":"The Quill"}`).text_at("id") == first.text_at("id")
  })
}

test "a prize needs a name, and a member to start it" with scenarios {
  with_server(() => {
    expect sign_up("sam").post("/prizes", `{"name":" "}`).status() == 400
    expect anonymous().post("/prizes", `{"name":"The Quill"}`).status() == 401
  })
}

// The next tests find each route by themselves, starting from the requests that this makes.
fn set_up_customer(name: Str) -> Customer {
  (secretary, spare) = (sign_up(name), enter("/login", name))
  Customer { people: [secretary], leavers: [(spare, spare.new_request("POST", "/logout", ""))] }
}

test "each route keeps prizes apart" with scenarios {
  set_time_limit(5m)
  access_test.run(with_server, set_up_customer)
}

test "no sequence of requests breaks a rule" (seed: request_search.Seed) with scenarios {
  request_search.run(with_server, seed, set_up_customer)
}
