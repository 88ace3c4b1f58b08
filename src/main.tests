// These tests run the real server on a simulated network, disk and clock.
import json
import server/access_test { Customer }
import server/request_search
import server/scenarios { TestClient, anonymous, as_user, day, kill, start, wait }
import server/two_worlds

fn with_server(scenario: fn()) { scenarios.run(main, scenario) }

fn sign_up(name: Str) -> TestClient {
  as_user(name).with_login(anonymous().post("/join", "name={name}&password={name}+password", :form))
}

fn log_in(name: Str) -> TestClient {
  as_user(name)
    .with_login(anonymous().post("/login", "name={name}&password={name}+password", :form))
}

test "a course is created once for each idempotency key, even across a crash" with scenarios {
  with_server(() => {
    ana = sign_up("ana").with_header("idempotency-key", "k")
    id = ana.post("/courses", `{"title":"React"}`).text_at("id")
    kill()
    start([])
    expect ana.post("/courses", `{"title":"React"}`).text_at("id") == id
  })
}

// Returns the course's path.
fn add_course(teacher: TestClient) -> Text {
  "/courses/{teacher.post("/courses", json.object().put("title", "React, by {teacher.name}").finish()).text_at("id")}"
}

test "a teacher creates, lists and deletes courses" with scenarios {
  with_server(() => {
    ana = sign_up("ana")
    course = add_course(ana)
    expect ana.get(course).int_at("limits.characters_per_second") == 17

    narrow = ana.post("/courses", `{"title":"Git","limits":{"line_characters":32}}`)
    expect narrow.int_at("limits.line_characters") == 32
    expect ana.post("/courses", `{"title":"Git","limits":{"characters_per_second":0}}`).status()
      == 400
    expect ana.get("/courses").int_at("courses.size") == 2

    expect ana.delete(course).status() == 204
    expect ana.get(course).status() == 404
    expect ana.get("/courses").text_at("courses.0.title") == "Git"
  })
}

test "an old session needs the password to delete the account" with scenarios {
  with_server(() => {
    ana = sign_up("ana")
    wait(day)
    expect ana.delete("/me").status() == 403
    expect ana.call("DELETE", "/me", `{"password":"ana password"}`).status() == 204
  })
}

// The next three tests find each route by themselves, starting from this.
fn set_up_customer(name: Str) -> Customer {
  (teacher, spare) = (sign_up(name), log_in(name))
  _ = add_course(teacher)
  Customer { people: [teacher], leavers: [(spare, spare.new_request("POST", "/logout", ""))] }
}

test "each route keeps customers apart" with scenarios {
  set_time_limit(5m)
  access_test.run(with_server, set_up_customer)
}

// This fails if a generated request breaks a rule in state.stet, causes a panic or gets a 500.
test "no sequence of requests breaks a rule" (seed: request_search.Seed) with scenarios {
  request_search.run(with_server, seed, set_up_customer)
}

test "nobody else can tell that Ana has a course" with scenarios {
  two_worlds.run(with_server, worlds => {
    (ana, caio) = (set_up_customer("ana").people[0], set_up_customer("caio").people[0])
    _ = worlds.secretly(
      owner: ana,
      outsiders: [caio, anonymous()],
      () => ana.post("/courses", `{"title":"Segredo"}`),
    )
  })
}
