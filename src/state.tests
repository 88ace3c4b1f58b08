// These tests break each rule in `State.rules` on purpose. The routes never do, so nothing else
// would notice if a rule were weakened or removed.

fn course_by(teacher: Str) -> Course { Course { title: "React", teacher, limits: Limits {} } }

// Ana teaches the course "react", and Bia assists her.
fn sample_state() -> State {
  var state = State {}
  state.add_course("react", course_by("ana"))
  state.add_assistant("react", "bia", "bia")
  state
}

// Returns whether the rules let `user_id` make this edit to the sample.
fn is_allowed(user_id: Str, make_edit: fn(edit State)) -> Bool {
  before = sample_state()
  var after = copy before, tx = saved_state.fake_tx(user_id, Moment.epoch())
  make_edit(edit after)
  saved_state.run_rules(before, after, edit tx)
  tx.broken_rule is none
}

test "only its teacher changes a course" {
  expect is_allowed("ana", state => state.courses.remove("react"))
  expect not is_allowed("bia", state => state.courses.remove("react"))
  expect not is_allowed("bia", state => state.courses.put("react", course_by("bia")))
  expect not is_allowed("bia", state => state.add_course("vue", course_by("ana")))
}

test "a teacher has at most 50 courses" {
  expect is_allowed("ana", state => for i in 1..50 { state.add_course("{i}", course_by("ana")) })
  expect not is_allowed(
    "ana",
    state => for i in 1..51 { state.add_course("{i}", course_by("ana")) },
  )
}

test "a teacher chooses the assistants, who may only leave" {
  expect is_allowed("ana", state => state.add_assistant("react", "caio", "caio"))
  expect not is_allowed(each("bia", "caio"), state => state.add_assistant("react", "caio", "caio"))
  expect is_allowed(each("ana", "bia"), state => state.remove_assistant("react", "bia"))
  expect not is_allowed("caio", state => state.remove_assistant("react", "bia"))
}

test "a course has at most 50 assistants" {
  expect is_allowed("ana", state => for i in 1..50 { state.add_assistant("react", "{i}", "") })
  expect not is_allowed("ana", state => for i in 1..51 { state.add_assistant("react", "{i}", "") })
}

test "a removed member's courses are deleted, and nobody else's are" {
  var state = sample_state(), tx = saved_state.fake_tx("ana", Moment.epoch())
  state.add_course("vue", course_by("caio"))
  state.add_assistant("vue", "ana", "ana")
  state.remove_member(edit tx, "ana")
  expect state.assistants.size() == 0
  expect state.courses.all().keys() == ["vue"]
}
