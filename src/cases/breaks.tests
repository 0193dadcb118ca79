// Fixed cases of where lines break.
import server/scenarios
import ../command { expect_sheet }

test "a line doesn't end with the first word of the next typed line" with scenarios {
  song = """
    tempo: 100
    All(2) is calm(3), all(2) is bright(2). _
    Round(2) yon vir(2)-gin mo(1.5)-ther(.5) and child(3).
    """
  sheet = """
    page 1
      0:00.000 to 0:11.600  All is calm, all is bright.
        0:05.000  All
        0:06.200  is
        0:06.800  calm,
        0:08.600  all
        0:09.800  is
        0:10.400  bright.
      0:00.000 to 0:17.000  Round yon virgin
        0:12.200  Round
        0:13.400  yon
        0:14.000  vir
        0:15.200  gin
    page 2
      0:12.200 to 0:20.600  mother and child.
        0:15.800  mo
        0:16.700  ther
        0:17.000  and
        0:17.600  child.

    """
  expect_sheet(song, sheet, options: "--rows 2")
}

test "an opening word doesn't get a row to itself" with scenarios {
  song = """
    tempo: 100
    Oh, give me a home(2) where(.5) the(.5) buf-fa-lo roam(2),
    """
  sheet = """
    page 1
      0:00.000 to 0:13.400  Oh, give me a home
        0:05.000  Oh,
        0:05.600  give
        0:06.200  me
        0:06.800  a
        0:07.400  home
      0:00.000 to 0:13.400  where the buffalo roam,
        0:08.600  where
        0:08.900  the
        0:09.200  buf
        0:09.800  fa
        0:10.400  lo
        0:11.000  roam,

    """
  expect_sheet(song, sheet)
}

test "a rest can part an opening word from the next" with scenarios {
  song = """
    tempo: 100
    Oh, _ give me a home(2) where(.5) the(.5) buf-fa-lo roam(2),
    """
  sheet = """
    page 1
      0:00.000 to 0:14.000  Oh,
        0:05.000  Oh,
      0:00.000 to 0:14.000  give me a home where the buffalo roam,
        0:06.200  give
        0:06.800  me
        0:07.400  a
        0:08.000  home
        0:09.200  where
        0:09.500  the
        0:09.800  buf
        0:10.400  fa
        0:11.000  lo
        0:11.600  roam,

    """
  expect_sheet(song, sheet)
}

test "a line breaks at the signs of nested repeats" with scenarios {
  song = """
    tempo: 120
    |: Hush, |: loo :|x3
    tempo: 60
    lay. :|
    """
  sheet = """
    page 1
      0:00.000 to 0:12.200  Hush,
        0:05.000  Hush,
      0:00.000 to 0:12.200  loo loo loo lay.
        0:05.500  loo
        0:06.000  loo
        0:06.500  loo
        0:07.000  lay.
      0:00.000 to 0:12.200  Hush,
        0:08.000  Hush,
      0:00.000 to 0:12.200  loo loo loo lay.
        0:08.500  loo
        0:09.000  loo
        0:09.500  loo
        0:10.000  lay.

    """
  expect_sheet(song, sheet)
}

test "a long pause breaks a line, but not inside a word" with scenarios {
  song = """
    tempo: 60
    Hush _(4) now ba- _(4) by
    """
  sheet = """
    page 1
      0:00.000 to 0:21.200  Hush
        0:08.000  Hush
      0:00.000 to 0:21.200  now baby
        0:13.000  now
        0:14.000  ba
        0:19.000  by

    """
  expect_sheet(song, sheet, options: "--lead 8s")
}

test "short lines share a row to keep a later one in time" with scenarios {
  song = """
    tempo: 120
    Good-night!
    Sleep!
    Hush!
    Sweet dreams!
    """
  sheet = """
    page 1
      0:00.000 to 0:09.200  Goodnight!
        0:05.000  Good
        0:05.500  night!
      0:00.000 to 0:09.200  Sleep! Hush!
        0:06.000  Sleep!
        0:06.500  Hush!
      0:00.000 to 0:09.200  Sweet dreams!
        0:07.000  Sweet
        0:07.500  dreams!

    """
  expect_sheet(song, sheet, options: "--rows 3 --lead 1001ms")
}
