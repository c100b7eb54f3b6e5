// The jig that the musician plays, half a bar to each beat of the dance.

// Notes are in semitones from the G above middle C.
pub data Phrase { bass: Int, melody: List<Int> }

const jig: List<Phrase> = [
  Phrase { bass: -12, melody: [0, 2, 4] },
  Phrase { bass: -17, melody: [7, 4, 0] },
  Phrase { bass: -19, melody: [5, 9, 5] },
  Phrase { bass: -12, melody: [4, 7, 4] },
  Phrase { bass: -15, melody: [0, 2, 4] },
  Phrase { bass: -12, melody: [7, 9, 7] },
  Phrase { bass: -19, melody: [5, 4, 2] },
  Phrase { bass: -17, melody: [2, -1, -5] },
]

// However long the dance is, it comes home to the key note.
const ending = Phrase { bass: -12, melody: [4, 7, 12] }

// Beats are counted from 1.
pub fn phrase(beat: Int, is_last: Bool) -> Phrase {
  if is_last { ending } else { jig[(beat - 1) % jig.size] }
}

pub fn hertz(note: Int) -> F64 { 392.0 * 2.0.pow(F64(note) / 12.0) }

expect phrase(9, false) == phrase(1, false)
expect phrase(3, true) == ending
expect hertz(2).round() == 440.0
