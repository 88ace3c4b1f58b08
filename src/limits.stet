// What makes a course's captions readable.
import json { Json }
import ./likeness { Percent }

pub type LineWidth = Int where 16 <= it <= 120
pub type ReadingSpeed = Int where 1 <= it <= 100

// The default width and speed are the usual ones for subtitles in Brazilian Portuguese.
pub data Limits {
  line_characters: LineWidth = 42,
  characters_per_second: ReadingSpeed = 17,
  agreement_percent: Percent = 60,
}

pub Limits is Json
