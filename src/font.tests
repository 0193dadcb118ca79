test "the font covers English and its neighbors" {
  text = each(
    "The quick brown fox jumps over the lazy dog, 0123456789 times!",
    "THE QUICK BROWN FOX JUMPS OVER THE LAZY DOG",
    "“Don’t” (it's \"late\"); hush—now… & sleep: yes?",
    "Frère, ça, cœur, ¿niño?, Schlaf’, süß, Ærø, på, łóżko, děťátko",
  )
  lettering = Lettering(text)
  for glyph in lettering.glyphs {
    expect 0 < glyph.x < lettering.width
    expect glyph.character == ' ' or path(glyph.character).starts_with("M")
  }
}

test "an accent takes no room, however it was typed" {
  expect Lettering("é").width == Lettering("e").width
  expect Lettering("é").glyphs == Lettering("e\u{301}").glyphs
}

test "an accent clears a capital, and replaces the dot of an i" {
  expect Lettering("É").glyphs[0].y < Lettering("é").glyphs[0].y
  expect Lettering("í").glyphs.map(glyph => glyph.character) == ['\u{301}', 'ı']
}

test "a word is as wide as its syllables" {
  expect Lettering("Twinkle").width == Lettering("Twin").width + Lettering("kle").width
}

expect Lettering("a月") fails MissingLetter { character: '月' }
