// Writes captions as WebVTT. SRT isn't offered, since it has no escapes, and a player would take a
// code name such as <div> for markup.
part proofs/webvtt

import ./captions { Caption, spaced }
import ./script { Word }

// The file that shows these captions: a cue for each, with its times and its one or two lines.
pub spec fn file_of(captions: [Caption]) -> [u8] {
  "WEBVTT\n".bytes + captions.flat_map(caption => cue_of(caption))
}

spec fn cue_of(caption: Caption) -> [u8] {
  "\n".bytes
    + time_of(caption.start_ms)
    + " --> ".bytes
    + time_of(caption.end_ms)
    + "\n".bytes
    + line_of(caption.top)
    + if caption.bottom.size == 0 { [] } else { line_of(caption.bottom) }
}

spec fn line_of(words: [Word]) -> [u8] { escaped(spaced(words)) + "\n".bytes }

spec fn time_of(ms: Int) -> [u8] {
  seconds = ms / 1000
  minutes = seconds / 60
  zero_padded(minutes / 60, 2)
    + [':']
    + zero_padded(minutes % 60, 2)
    + [':']
    + zero_padded(seconds % 60, 2)
    + ['.']
    + zero_padded(ms % 1000, 3)
}

spec fn escaped(text: [u8]) -> [u8] { text.flat_map(byte => escaped_byte(byte)) }

spec fn escaped_byte(byte: u8) -> [u8] {
  match byte {
    '&' => "&amp;".bytes
    '<' => "&lt;".bytes
    '>' => "&gt;".bytes
    else => [byte]
  }
}

// What a player shows for a line that has no tags.
spec fn shown(line: [u8]) -> [u8] {
  first = line.first() else return []
  if line.starts_with("&amp;") { return ['&'] + shown(line[5..]) }
  if line.starts_with("&lt;") { return ['<'] + shown(line[4..]) }
  if line.starts_with("&gt;") { return ['>'] + shown(line[4..]) }
  [first] + shown(line[1..])
}

// A player shows any text as it was written, and takes none of it for a tag or for a cue's arrow.
pub proof fn text_reads_back(text: [u8]) {
  claim shown(escaped(text)) == text
  claim not escaped(text).has('<') and not escaped(text).has('>')

  if text.size > 0 {
    text_reads_back(text[1..])
    prove escaped(text) == escaped_byte(text[0]) + escaped(text[1..])
  }
}

// The time that a player reads from "hours:mm:ss.ttt".
spec fn time_in(text: [u8]) -> Int? {
  at = text.size - 10
  if at < 2 or text[at] != ':' or text[at + 3] != ':' or text[at + 6] != '.' { return none }

  hours = try parsed_int(text[..at])
  minutes = try parsed_int(text[at + 1..at + 3])
  seconds = try parsed_int(text[at + 4..at + 6])
  ms = try parsed_int(text[at + 7..])
  if minutes < 60 and seconds < 60 {
    ((hours * 60 + minutes) * 60 + seconds) * 1000 + ms
  } else {
    none
  }
}

pub proof fn time_reads_back(ms: Int) {
  require ms >= 0
  claim time_in(time_of(ms)) == some(ms)
}

pub fn write(captions: [Caption]) -> Text {
  claim result.bytes == file_of(captions)

  var out = "WEBVTT\n"
  for caption in captions { add_cue(edit out, caption) }
  out
}

fn add_cue(edit out: Text, caption: Caption) {
  claim out.bytes == (old out).bytes + cue_of(caption)

  out.add("\n{timestamp(caption.start_ms)} --> {timestamp(caption.end_ms)}\n")
  spec start = out.bytes
  lines = caption.lines()
  for at, line in lines {
    invariant out.bytes == start + lines[..at].flat_map(done => escaped(done.bytes) + "\n".bytes)

    out.add("{escape(line)}\n")
  }
}

fn timestamp(ms: Int) -> Text {
  claim result.bytes == time_of(ms)

  (hours, minutes, seconds) = (ms / 3_600_000, ms / 60_000 % 60, ms / 1000 % 60)
  "{hours.zero_pad(2)}:{minutes.zero_pad(2)}:{seconds.zero_pad(2)}.{(ms % 1000).zero_pad(3)}"
}

// Escaping ">" also keeps "-->" out of a caption's text, where it would start another caption.
fn escape(line: Str) -> Text {
  claim result.bytes == escaped(line.bytes)

  proof replacements_escape(line.bytes)
  line.replace("&", "&amp;").replace("<", "&lt;").replace(">", "&gt;")
}
