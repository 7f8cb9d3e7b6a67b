// Notes, tunes, and what it means for a tune to sound.

// This is a pentatonic scale, so any melody that the players stumble into is pleasant.
pub table Note | letter: Str | hertz: F64 {
  c            | "C"         | 523.25
  d            | "D"         | 587.33
  e            | "E"         | 659.25
  g            | "G"         | 783.99
  a            | "A"         | 880.0
}

// A repeated note would make some tunes easier than others, since C D C D C holds C D C twice.
pub data Tune { first: Note, second: Note, third: Note }
  where first != second and second != third and first != third

pub fn Tune.notes(self) -> List<Note> { [@first, @second, @third] }

pub fn Tune.starts_at(self, melody: [Note], index: Int) -> Bool {
  claim result == (0 <= index <= melody.size - 3 and melody[index..index + 3] == @notes())

  0 <= index <= melody.size - 3
    and melody[index] == @first
    and melody[index + 1] == @second
    and melody[index + 2] == @third
}

// How many times the tune sounds in one run's melody.
pub fn Tune.times_in(self, melody: [Note]) -> Int {
  claim result == range_list(0, melody.size).count(index => @starts_at(melody, index))
  claim (result > 0) == any index in 0..melody.size { @starts_at(melody, index) }

  var times = 0
  for index in 0..melody.size {
    if @starts_at(melody, index) { times += 1 }
  }

  times
}

// Hearing one more note adds a sounding just if the tune ends on it.
pub proof fn a_note_ends_one_sounding(tune: Tune, melody: [Note], index: Size) {
  require index < melody.size
  claim tune.times_in(melody[..index + 1])
    == tune.times_in(melody[..index]) + if tune.starts_at(melody, index - 2) { 1 } else { 0 }
}

// Hearing more notes takes no sounding away.
pub proof fn soundings_only_grow(tune: Tune, melody: [Note], fewer: Size, more: Size) {
  require fewer <= more <= melody.size
  claim tune.times_in(melody[..fewer]) <= tune.times_in(melody[..more])

  if fewer < more {
    soundings_only_grow(tune, melody, fewer, more - 1)
    a_note_ends_one_sounding(tune, melody, more - 1)
  }
}

// Each run is counted by itself, so a tune can't begin in one and end in the next.
pub fn Tune.times_heard(self, melodies: [List<Note>]) -> Int {
  melodies.sum(melody => @times_in(melody))
}

// Whether the note at `index` is part of a sounding of the tune.
pub fn Tune.covers(self, melody: [Note], index: Size) -> Bool {
  [index - 2, index - 1, index].any(start => @starts_at(melody, start))
}

pub fn all_tunes() -> List<Tune> {
  claim every j in 0..result.size {
    every i in 0..j { result[i] != result[j] }
  }

  var tunes = List<Tune>()
  for first in Note.all {
    for second in Note.all {
      for third in Note.all {
        if first != second and second != third and first != third {
          tunes.push(Tune { first, second, third })
        }
      }
    }
  }

  tunes
}

// Writes notes as in "C D E".
pub fn spell(notes: [Note]) -> Text { notes.map(note => note.letter).join(" ") }
