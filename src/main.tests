// These tests run the real server on a simulated network, disk and clock.
import server/access_test { Customer }
import server/request_search
import server/scenarios { TestClient, anonymous, as_user, day, kill, start, wait }

fn with_server(scenario: fn()) { scenarios.run(main, scenario) }

fn sign_up(name: Str) -> TestClient {
  as_user(name).with_login(anonymous().post("/join", "name={name}&password={name}+password", :form))
}

fn log_in(name: Str) -> TestClient {
  as_user(name)
    .with_login(anonymous().post("/login", "name={name}&password={name}+password", :form))
}

test "a course is created once for each idempotency key, even across a crash" with scenarios {
  with_server(() => {
    ana = sign_up("ana").with_header("idempotency-key", "k")
    id = ana.post("/courses", `{"title":"React"}`).text_at("id")
    kill()
    start([])
    expect ana.post("/courses", `{"title":"React"}`).text_at("id") == id
  })
}

test "an old session needs the password to delete the account" with scenarios {
  with_server(() => {
    ana = sign_up("ana")
    wait(day)
    expect ana.delete("/me").status() == 403
    expect ana.call("DELETE", "/me", `{"password":"ana password"}`).status() == 204
  })
}

// The next two tests find each route by themselves, starting from this.
fn set_up_customer(name: Str) -> Customer {
  (teacher, spare) = (sign_up(name), log_in(name))
  Customer { people: [teacher], leavers: [(spare, spare.new_request("POST", "/logout", ""))] }
}

test "each route keeps customers apart" with scenarios {
  set_time_limit(5m)
  access_test.run(with_server, set_up_customer)
}

// This fails if a generated request breaks a rule in state.stet, causes a panic or gets a 500.
test "no sequence of requests breaks a rule" (seed: request_search.Seed) with scenarios {
  request_search.run(with_server, seed, set_up_customer)
}
