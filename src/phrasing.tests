test "a sentence can end inside German quotation marks" {
  expect punctuation("ein!«") == punctuation("ein!")
}
