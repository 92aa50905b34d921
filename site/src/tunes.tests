import ./rules/sketches { sketch }
import ./rules/trip { Trip }

fn pitches_of_step_right(line: Str) -> List<Int> {
  frames = Trip.along(sketch([line]), [:right]).frames
  tune(frames[0], frames[1]).map(note => note.pitch)
}

test "twins in step sound in unison, one who's stopped thuds, and an ending has its melody" {
  expect pitches_of_step_right("A") == [19, 19]
  expect pitches_of_step_right("A=") == [-17, 19]
  expect pitches_of_step_right("...A") == [13, 7, 1]
  expect pitches_of_step_right("A1.........1") == [12, 16, 19, 24, 19, 24]
}
