// These tests run the real server on a simulated network, disk and clock. The ones here are about
// the server as a whole, and scenes/ has a file for each feature.
import server/access_test { Customer }
import server/request_search
import server/scenarios { anonymous }
import server/two_worlds
import ./draft
import ./helpers { cue, spoken }
import ./limits { Limits }
import ./scenes/requests {
  accept, add_assistant, add_course, approve_all, correct, correction_body, correction_path, log_in,
  post_scripts, put_transcript, set_limits, sign_up,
}
import ./scenes/samples { narrower }

pub fn with_server(scenario: fn()) { scenarios.run(main, scenario) }

test "the health check needs no token" with scenarios {
  with_server(() => { expect anonymous().get("/healthz").status() == 200 })
}

// The next two tests find each route by themselves, starting from this.
fn set_up_customer(name: Str) -> Customer {
  (teacher, spare_session) = (sign_up(name), log_in(name))
  (assistant, dismissed) = (sign_up("{name}-assistant"), sign_up("{name}-dismissed"))
  course = add_course(teacher)
  _ = add_assistant(teacher, course, assistant)
  _ = put_transcript(assistant, course, "aula-01", "bom dia {name} … baixa os pacotes")
  _ = post_scripts(assistant, course, [("aula-01", "Bom dia, {name}. Instale tudo.")])
  lesson = "{course}/lessons/aula-01"
  _ = correct(teacher, lesson, 0, 0, [cue(0, 2000, "Bom dia, {name}.")])
  _ = teacher.delete(correction_path(teacher, lesson))
  _ = correct(teacher, lesson, 0, 0, [cue(0, 3000, "Bom dia,/{name}.")])
  _ = set_limits(teacher, course, narrower)
  _ = accept(teacher, lesson, approve_all(teacher, lesson))
  Customer {
    people: [teacher, assistant],
    refused: [
      (assistant, "PATCH DELETE /courses/:course"),
      (assistant, "POST /courses/:course/lessons/:lesson/accept"),
      (assistant, "PUT /courses/:course/lessons/:lesson/passages/*"),
      (assistant, "POST DELETE /courses/:course/lessons/:lesson/corrections/*"),
      (assistant, "DELETE /courses/:course/lessons/:lesson"),
      (assistant, "POST DELETE /courses/:course/assistants/*"),
    ],
    leavers: [
      (spare_session, spare_session.new_request("POST", "/logout", "")),
      (dismissed, teacher.new_request("DELETE", add_assistant(teacher, course, dismissed), "")),
    ],
  }
}

test "each route keeps customers apart" with scenarios {
  set_time_limit(5m)

  // A teacher may name any member as an assistant, even one who helps another teacher too.
  access_test.run(with_server, set_up_customer, [
    :shared_input("POST /courses/:course/assistants", "name"),
  ])
}

// This fails if a generated request breaks a rule in state_rules.stet, causes a panic or gets
// a 500.
test "no sequence of requests breaks a rule" (seed: request_search.Seed) with scenarios {
  request_search.run(with_server, seed, set_up_customer)
}

// This tries every id and word of its scene in every input, so the scene has to be small.
test "nobody else can tell that Ana has a course" with scenarios {
  set_time_limit(5m)
  two_worlds.run(with_server, worlds => {
    (ana, caio) = (sign_up("ana"), sign_up("caio"))
    _ = add_course(caio)
    secret = worlds.secretly(owner: ana, outsiders: [caio, anonymous()], () => {
      created = ana.post("/courses", `{"title":"Segredo"}`)
      course = "/courses/{created.text_at("id")}"
      _ = put_transcript(ana, course, "aula-01", "tchau")
      _ = post_scripts(ana, course, [("aula-01", "Oi!")])
      path = "{course}/lessons/aula-01"
      expect accept(ana, path, approve_all(ana, path)).int_at("passages") == 1
      created
    })

    lesson = "/courses/{secret.text_at("id")}/lessons/aula-01"
    draft_id = draft.build("Oi!", spoken("tchau"), Limits {}).id
    for outsider in [caio, anonymous()] {
      _ = set_limits(outsider, "/courses/{secret.text_at("id")}", narrower)
      _ = accept(outsider, lesson, draft_id)
      _ = outsider.post("{lesson}/corrections", correction_body(draft_id, 0, 0, [cue(0, 9, "Oi!")]))
    }
  })
}
