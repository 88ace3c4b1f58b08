import ./script

expect timestamp(0) == "00:00:00.000"
expect timestamp(37_230_045) == "10:20:30.045"

test "code that looks like markup is escaped" {
  caption = Caption {
    start_ms: 500,
    end_ms: 61_000,
    top: script.parse("`<div>` e `&lt;`").words,
    bottom: script.parse("`-->`").words,
  }

  expect write([caption])
    == "WEBVTT\n\n00:00:00.500 --> 00:01:01.000\n&lt;div&gt; e &amp;lt;\n--&gt;\n"
}
