// Accounts, courses and their assistants.
import json
import server/scenarios { day, kill, start, wait }
import ../main { with_server }
import ./requests { add_assistant, add_course, sign_up }

with scenarios

test "an old session needs the password to delete the account" {
  with_server(() => {
    ana = sign_up("ana")
    wait(day)
    expect ana.delete("/me").status() == 403
    expect ana.call("DELETE", "/me", `{"password":"ana password"}`).status() == 204
  })
}

test "a teacher creates, lists and deletes courses" {
  with_server(() => {
    ana = sign_up("ana")
    course = add_course(ana)
    expect ana.get(course).int_at("limits.characters_per_second") == 17

    narrow = ana.post("/courses", `{"title":"Git","limits":{"line_characters":32}}`)
    expect narrow.int_at("limits.line_characters") == 32
    expect ana.post("/courses", `{"title":"Git","limits":{"characters_per_second":0}}`).status()
      == 400
    expect ana.get("/courses").int_at("courses.size") == 2

    expect ana.delete(course).status() == 204
    expect ana.get(course).status() == 404
    expect ana.get("/courses").text_at("courses.0.title") == "Git"
  })
}

test "a course's title has 1 to 200 characters" {
  with_server(() => {
    ana = sign_up("ana")
    for (size, status) in [(200, 201), (201, 400), (0, 400)] {
      body = json.object().put("title", "é".repeat(size)).finish()
      expect ana.post("/courses", body).status() == status
    }
  })
}

test "a course is created once for each idempotency key, even across a crash" {
  with_server(() => {
    ana = sign_up("ana").with_header("idempotency-key", "k")
    id = ana.post("/courses", `{"title":"React"}`).text_at("id")
    kill()
    start([])
    expect ana.post("/courses", `{"title":"React"}`).text_at("id") == id
  })
}

test "an assistant has the course until they're removed or leave" {
  with_server(() => {
    (ana, bia) = (sign_up("ana"), sign_up("bia"))
    course = add_course(ana)
    for name in ["nobody", "ana"] {
      expect ana.post("{course}/assistants", json.object().put("name", name).finish()).status()
        == 400
    }

    for remover in [ana, bia] {
      seat = add_assistant(ana, course, bia)
      expect ana.get("{course}/assistants").text_at("assistants.0.name") == "bia"
      expect bia.get("/courses").text_at("courses.0.role") == "assistant"
      expect bia.delete(course).status() == 403
      expect remover.delete(seat).status() == 204
      expect bia.get(course).status() == 404
    }
  })
}
