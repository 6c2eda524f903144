// Short ways to write the inputs of tests.
import time { Date }
import ./sheets { Line, Result }

// Reads lines such as "ani win bab, bab loss ani, gor bye". A line that ends in "#2" has
// revision 2.
pub fn lines_of(text: Text) -> List<Line> {
  text.split(',').filter(part => not part.is_blank()).map(part => line_of(part))
}

fn line_of(text: Str) -> Line {
  (version, revision) = text.cut('#')
  words = version.words().list()
  Line {
    pupil: words[0],
    result: Result.from_name(words[1]) else panic("no such result"),
    opponent: if words.size > 2 { words[2] } else { none },
    revision: (revision else "0").to_int() else panic("a revision is a number"),
  }
}

pub fn day_of(text: Text) -> Date { Date.read(text) else panic("that isn't a date") }
