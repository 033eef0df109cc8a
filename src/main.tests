// These tests run the real server on a simulated network, disk and clock.
import server/access_test { Customer }
import server/request_search
import server/scenarios { TestClient, anonymous, as_user, day, kill, start, wait }
import ./samples { pullover_json }

fn with_server(scenario: fn()) { scenarios.run(main, scenario) }

fn sign_up(name: Str) -> TestClient {
  as_user(name).with_login(anonymous().post("/join", "name={name}&password={name}+password", :form))
}

fn log_in(name: Str) -> TestClient {
  as_user(name)
    .with_login(anonymous().post("/login", "name={name}&password={name}+password", :form))
}

test "a pattern is saved once for each idempotency key, even across a crash" with scenarios {
  with_server(() => {
    ann = sign_up("ann").with_header("idempotency-key", "k")
    first = ann.post("/patterns", pullover_json())
    expect first.status() == 201

    kill()
    start([])
    expect ann.post("/patterns", pullover_json()).text_at("id") == first.text_at("id")
  })
}

test "a malformed pattern is refused, with the number that's wrong" with scenarios {
  with_server(() => {
    ann = sign_up("ann")
    short = ann.post("/patterns", pullover_json().replace("[90, 98, 106]", "[90, 98]"))
    expect short.status() == 400 and short.text_at("field") == "body-start.stitches"
    for bad in ["-1", "10001", "1.5"] {
      expect ann.post("/patterns", pullover_json().replace("106", bad)).status() == 400
    }

    expect ann.post("/patterns", pullover_json().replace("increase", "increse")).status() == 400
  })
}

test "an old session needs the password to delete the account" with scenarios {
  with_server(() => {
    ann = sign_up("ann")
    wait(day)
    expect ann.delete("/me").status() == 403
    expect ann.call("DELETE", "/me", `{"password":"ann password"}`).status() == 204
  })
}

// For the tests that try every route, a customer is a designer.
fn set_up_customer(name: Str) -> Customer {
  (designer, spare) = (sign_up(name), log_in(name))
  expect designer.post("/patterns", pullover_json().replace("Harbour", name)).status() == 201
  Customer { people: [designer], leavers: [(spare, spare.new_request("POST", "/logout", ""))] }
}

test "each route keeps customers apart" with scenarios {
  set_time_limit(5m)
  access_test.run(with_server, set_up_customer)
}

// This sends thousands of generated requests, and fails if one breaks a rule in state.stet, causes
// a panic or gets a 500.
test "no sequence of requests breaks a rule" (seed: request_search.Seed) with scenarios {
  request_search.run(with_server, seed, set_up_customer)
}
