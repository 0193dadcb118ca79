import ./samples

test "a sentence can end inside German quotation marks" {
  expect punctuation("ein!«") == punctuation("ein!")
}

test "none of the font's marks hides the end of a phrase" {
  expect punctuation("ein{each('!', ';', ',')}{each(samples.punctuation)}") > 0
}
