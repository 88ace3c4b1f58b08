import ./helpers { spoken }

fn times(text: Str, heard: Str) -> List<(Int, Int)> {
  carry_over(script.parse(text), spoken(heard)).map(it => (it.start_ms, it.end_ms))
}

test "a word takes the time of all that it was heard as" {
  expect times("Use `console.log` aqui.", "use console ponto log … aqui")
    == [(0, 500), (500, 2000), (12_000, 12_500)]
}

test "an unheard word stays with its own sentence" {
  expect times("Terminamos por hoje. Vamos", "terminamos por … vamos")[2] == (1000, 1420)
  expect times("Terminamos. E vamos", "terminamos … vamos")[1] == (10_360, 10_500)
  expect times("E vamos lá já", "… vamos lá")
    == [(9860, 10_000), (10_000, 10_500), (10_500, 11_000), (11_000, 11_210)]
}

test "unheard words never delay the ones that were heard" {
  expect times("vamos logo agora criar", "vamos criar")
    == [(0, 500), (500, 500), (500, 500), (500, 1000)]
}

test "each transcribed word is answered for once, including those that the script leaves out" {
  timed = carry_over(
    script.parse("vamos criar componentes"),
    spoken("hum hum vamos criar né componentes tá"),
  )
  expect timed.map(it => (it.heard.from, it.heard.to)) == [(0, 3), (3, 5), (5, 7)]
}
