// The lines of an export that could be readings, and how each is written.
import ./scan { Reading }

// No goniometer tells apart two angles that are closer than this many degrees.
pub const finest_step = 1e-6

// An entry is a line that could be a reading, with its position among the lines. Its count has gaps
// if spaces group its thousands as well as parting its columns.
pub data Entry { position: Int, text: Text, reading: Reading, gaps_in_count: Int = 0 }

// What a line has besides its digits. A stretch of blanks is one gap.
pub data Punctuation { gaps: Int = 0, points: Int = 0, commas: Int = 0, others: Int = 0 }

pub fn punctuation(line: Str) -> Punctuation {
  var marks = Punctuation {}, is_in_gap = false
  for byte in line.trim().bytes {
    match byte {
      '0'..='9' => {}
      '.' => marks.points += 1
      ',' => marks.commas += 1
      ' ' | '\t' => if not is_in_gap { marks.gaps += 1 }
      else => marks.others += 1
    }

    is_in_gap = byte is ' ' | '\t'
  }

  marks
}

pub fn are_alike(a: Entry, b: Entry) -> Bool { punctuation(a.text) == punctuation(b.text) }
