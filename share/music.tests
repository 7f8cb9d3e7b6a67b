// Reads notes that are written as in "C D E".
pub fn notes_of(letters: Str) -> List<Note> {
  letters.words()
    .list()
    .map(letter => Note.from_name(letter.lower_ascii()) else panic("not a note"))
}

pub fn tune_of(letters: Str) -> Tune {
  [first, second, third] = notes_of(letters) else panic("a tune has three notes")
  Tune { first, second, third }
}

test "a tune sounds only when its notes come one after another, in order" {
  tune = tune_of("C D E")
  expect tune.times_in(notes_of(each("C D E", "A C D E", "C D E G", "C C D E", "C D C D E"))) == 1
  expect tune.times_in(notes_of(each("", "C D", "E D C", "C D G E", "C D D E"))) == 0
  expect tune.times_in(notes_of("C D E C D E")) == 2
}

test "soundings add up over runs, but don't reach from one run into the next" {
  tune = tune_of("C D E")
  expect tune.times_heard([]) == 0
  expect tune.times_heard([notes_of("A C D"), notes_of("E G")]) == 0
  expect tune.times_heard([notes_of("C D E"), notes_of(""), notes_of("G C D E")]) == 2
}

test "a sounding covers its own three notes" {
  melody = notes_of("C C D E D E")
  expect [0, 1, 2, 3, 4, 5].filter(index => tune_of("C D E").covers(melody, index)) == [1, 2, 3]
}

test "counting agrees with a search of the melody's text" (before: List<Note>, after: List<Note>) {
  melody = before + notes_of("C D E") + after
  for tune in all_tunes() {
    expect tune.times_in(melody) == spell(melody).split_text(spell(tune.notes())).list().size - 1
  }
}

test "there are 60 different tunes" {
  expect all_tunes().size == 60 and Set.of(all_tunes()).size == 60
}
