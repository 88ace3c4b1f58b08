// Writes captions as WebVTT. SRT isn't offered, since it has no escapes, and a player would take a
// code name such as <div> for markup.
import ./captions { Caption }

pub fn write(captions: [Caption]) -> Text {
  var out = "WEBVTT\n"
  for caption in captions {
    out.add("\n{timestamp(caption.start_ms)} --> {timestamp(caption.end_ms)}\n")
    for line in caption.lines() { out.add("{escape(line)}\n") }
  }

  out
}

fn timestamp(ms: Int) -> Text {
  (hours, minutes, seconds) = (ms / 3_600_000, ms / 60_000 % 60, ms / 1000 % 60)
  "{hours.zero_pad(2)}:{minutes.zero_pad(2)}:{seconds.zero_pad(2)}.{(ms % 1000).zero_pad(3)}"
}

// Escaping ">" also keeps "-->" out of a caption's text, where it would start another caption.
fn escape(line: Str) -> Text {
  line.replace("&", "&amp;").replace("<", "&lt;").replace(">", "&gt;")
}
