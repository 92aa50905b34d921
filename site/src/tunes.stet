// What each tick sounds like. Mirrored squares have the same note, so twins who are in step walk
// in unison.
import ./rules/grid { Cell, rows }
import ./rules/motion { Who }
import ./rules/trip { Frame }

// `pitch` is in semitones above middle C, and `beat` is how many beats it waits.
pub data Note { pitch: Int, beat: Int = 0 }

const pentatonic = [0, 2, 4, 7, 9]
const thud = -17

pub fn tune(before: Frame, now: Frame) -> List<Note> {
  if now.outcome is :bought(_) { return melody([12, 16, 19, 24, 19, 24]) }
  if now.outcome.is_meeting() { return melody([13, 7, 1]) }

  var notes = List<Note>()
  for who in Who.all {
    at = now.twins.get(who).at
    if at != before.twins.get(who).at {
      notes.push(Note { pitch: pitch_of(at) })
    } else if now.control is not none {
      notes.push(Note { pitch: thud })
    }
  }

  notes
}

fn melody(pitches: [Int]) -> List<Note> {
  List.filled_by(pitches.size, beat => Note { pitch: pitches[beat], beat })
}

fn pitch_of(cell: Cell) -> Int {
  degree = min(cell.x, cell.mirrored().x) + rows - 1 - cell.y
  degree / 5 * 12 + pentatonic[degree % 5]
}
