import ./samples

test "a sentence can end inside German quotation marks" {
  expect punctuation("ein!«") == punctuation("ein!")
}

test "none of the font's marks hides the end of a phrase" {
  expect punctuation("ein{each('!', ';', ',')}{each(samples.punctuation)}") > 0
}

fn strength_after_first(words: Str) -> Strength {
  syllables = samples.timed(words)
  strength(syllables[0], syllables[1])
}

test "lone marks end a phrase as they would unspaced" {
  marks = ".,;:!?…—–»".char_list()
  (word, first, second) = (each("la", "la!"), each(marks), each(marks))
  expect strength_after_first("{word} {first} {second} « la")
    == strength_after_first("{word}{first}{second} «la")
}
