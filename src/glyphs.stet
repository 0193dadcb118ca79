// The shapes of the built-in stroke letters, which are rounded like those that children learn to
// write. Each is an SVG path for a pen to follow. x starts at 0, and y runs down: capitals start at
// 0, small letters at 24, the baseline is at 70 and tails reach 92.

pub data Shape { width: u8, path: Str }

pub fn shape(character: Char) -> Shape? {
  (width, path) = try strokes(character)
  Shape { width, path }
}

const barred_d = "M9 0V70H27C74 70 74 0 27 0ZM-1 35H29"

table strokes(character: Char) -> (u8, Str)? {
  ' '  => (16, "")
  'a'  => (42, "M42 24V70M42 47a21 23 0 0 0-42 0a21 23 0 0 0 42 0")
  'b'  => (42, "M0 0V70M0 47a21 23 0 0 1 42 0a21 23 0 0 1-42 0")
  'c'  => (36, "M36 30A21 23 0 1 0 36 64")
  'd'  => (42, "M42 0V70M42 47a21 23 0 0 0-42 0a21 23 0 0 0 42 0")
  'e'  => (41, "M0 46H41C41 17 0 16 0 47C0 71 26 75 38 63")
  'f'  => (26, "M28 1Q9-4 9 16V70M0 25H24")
  'g'  => (42, "M42 24V72C42 95 14 96 4 85M42 46a21 22 0 0 0-42 0a21 22 0 0 0 42 0")
  'h'  => (37, "M0 0V70M0 44C2 18 37 17 37 42V70")
  'i'  => (2, "M1 24V70M1 5V6")
  'j'  => (12, "M11 24V78Q11 94-5 91M11 5V6")
  'k'  => (33, "M0 0V70M30 24L0 52M11 42L33 70")
  'l'  => (10, "M0 0V58Q0 70 11 70")
  'm'  => (62, "M0 24V70M0 41C2 19 31 18 31 40V70M31 41C33 19 62 18 62 40V70")
  'n'  => (37, "M0 24V70M0 44C2 18 37 17 37 42V70")
  'o'  => (44, "M0 47a22 23 0 0 1 44 0a22 23 0 0 1-44 0")
  'p'  => (42, "M0 24V92M0 47a21 23 0 0 1 42 0a21 23 0 0 1-42 0")
  'q'  => (42, "M42 24V92M42 47a21 23 0 0 0-42 0a21 23 0 0 0 42 0")
  'r'  => (23, "M0 24V70M0 46Q3 22 25 24")
  's'  => (32, "M30 29C19 19 1 24 2 35C3 49 31 43 32 58C32 72 9 74 0 63")
  't'  => (26, "M9 8V56Q9 74 26 69M0 25H25")
  'u'  => (37, "M37 24V70M37 50C35 76 0 77 0 52V24")
  'v'  => (38, "M0 24L19 70L38 24")
  'w'  => (60, "M0 24L14 70L30 28L46 70L60 24")
  'x'  => (36, "M0 24L36 70M36 24L0 70")
  'y'  => (38, "M0 24L20 69M38 24L16 80Q11 94 0 91")
  'z'  => (34, "M1 24H33L0 70H34")
  'A'  => (56, "M0 70L28 0L56 70M9 49H47")
  'B'  => (44, "M0 33H20C46 33 46 0 20 0H0V70H22C51 70 51 33 20 33")
  'C'  => (56, "M56 9A34 35 0 1 0 56 61")
  'D'  => (53, "M0 0V70H18C65 70 65 0 18 0Z")
  'E'  => (40, "M40 0H0V70H40M0 34H34")
  'F'  => (38, "M39 0H0V70M0 34H32")
  'G'  => (62, "M56 9C36-9 0 1 0 35C0 81 64 82 62 38H36")
  'H'  => (49, "M0 0V70M49 0V70M0 34H49")
  'I'  => (22, "M0 0H22M11 0V70M0 70H22")
  'J'  => (33, "M33 0V50C33 76 4 75 0 57")
  'K'  => (46, "M0 0V70M43 0L0 43M15 29L46 70")
  'L'  => (37, "M0 0V70H38")
  'M'  => (64, "M0 70V0L32 52L64 0V70")
  'N'  => (51, "M0 70V0L51 70V0")
  'O'  => (66, "M0 35a33 35 0 0 1 66 0a33 35 0 0 1-66 0")
  'P'  => (42, "M0 70V0H20C50 0 50 40 20 40H0")
  'Q'  => (66, "M0 35a33 35 0 0 1 66 0a33 35 0 0 1-66 0M40 50L65 75")
  'R'  => (45, "M0 70V0H20C50 0 50 38 20 38H0M22 38L45 70")
  'S'  => (44, "M41 8C28-6 2 0 2 17C2 39 44 29 44 52C44 73 12 76 0 59")
  'T'  => (48, "M-1 0H49M24 0V70")
  'U'  => (50, "M0 0V44C0 79 50 79 50 44V0")
  'V'  => (54, "M0 0L27 70L54 0")
  'W'  => (80, "M0 0L19 70L40 6L61 70L80 0")
  'X'  => (50, "M1 0L50 70M49 0L0 70")
  'Y'  => (50, "M0 0L25 39L50 0M25 39V70")
  'Z'  => (47, "M2 0H46L0 70H47")
  '0'  => (44, "M0 35C0-12 44-12 44 35C44 82 0 82 0 35")
  '1'  => (22, "M0 14L18 0V70")
  '2'  => (42, "M1 14C8-7 43-4 40 21C38 37 14 51 0 70H42")
  '3'  => (42, "M3 9C15-7 40 0 39 17Q38 32 18 33Q42 33 42 51C42 73 10 77 0 59")
  '4'  => (48, "M36 70V0L0 50H48")
  '5'  => (42, "M38 0H7L3 32C20 20 42 28 42 48C42 73 11 76 0 61")
  '6'  => (44, "M35 1C12-3 0 20 0 48a22 22 0 0 0 44 0a22 21 0 0 0-44 0")
  '7'  => (42, "M0 0H42L14 70")
  '8'  => (44, "M22 32a18 16 0 0 1 0-32a18 16 0 0 1 0 32a22 19 0 0 0 0 38a22 19 0 0 0 0-38")
  '9'  => (44, "M9 69C32 73 44 50 44 22a22 22 0 0 0-44 0a22 21 0 0 0 44 0")
  'ı'  => (2, "M1 24V70")
  'ß'  => (42, "M0 70V19C0-6 35-6 35 15Q35 29 19 32C52 35 47 76 15 69")
  'æ'  => (70, "M4 29C18 19 34 24 34 44C34 80 0 74 0 58Q0 45 34 45H70C70 18 34 16 34 47C34 71 57 75 68 63")
  'Æ'  => (78, "M0 70L36 0H78M40 0V70H78M40 34H72M11 49H40")
  'œ'  => (76, "M0 47a19 23 0 0 1 38 0a19 23 0 0 1-38 0M38 46H76C76 17 38 16 38 47C38 71 62 75 73 63")
  'Œ'  => (82, "M82 0H34a34 35 0 0 0 0 70H82M44 0V70M44 34H76")
  'ø'  => (44, "M0 47a22 23 0 0 1 44 0a22 23 0 0 1-44 0M43 21L1 73")
  'Ø'  => (66, "M0 35a33 35 0 0 1 66 0a33 35 0 0 1-66 0M62-2L4 72")
  'ł'  => (22, "M10 0V58Q10 70 21 70M0 41L22 27")
  'Ł'  => (45, "M8 0V70H46M-1 44L26 26")
  'ð'  => (44, "M0 48a22 22 0 0 1 44 0a22 22 0 0 1-44 0M44 48Q44 14 12 0M17 17L41 2")
  'þ'  => (42, "M0 0V92M0 47a21 23 0 0 1 42 0a21 23 0 0 1-42 0")
  'Þ'  => (42, "M0 0V70M0 15H20C50 15 50 54 20 54H0")
  'đ'  => (50, "M42 0V70M42 47a21 23 0 0 0-42 0a21 23 0 0 0 42 0M27 11H51")
  'Ð'  => (62, barred_d)  // the capital of ð
  'Đ'  => (62, barred_d)  // the capital of đ
  '.'  => (2, "M1 68V70")
  ','  => (4, "M3 67Q5 75-1 82")
  ':'  => (2, "M1 30V32M1 68V70")
  ';'  => (4, "M3 30V32M3 67Q5 75-1 82")
  '…'  => (42, "M1 68V70M21 68V70M41 68V70")
  '!'  => (6, "M3 0V48M3 68V70")
  '¡'  => (6, "M3 44V92M3 23V25")
  '?'  => (36, "M0 11C8-7 37-3 36 17C35 33 17 32 17 49M17 68V70")
  '¿'  => (36, "M36 82C28 100-1 96 0 76C1 60 19 61 19 44M19 23V25")
  '\'' => (2, "M1 0V16")
  '’'  => (4, "M3 0Q5 9-1 16")
  '‘'  => (4, "M5 0Q-1 7 1 16")
  '"'  => (16, "M1 0V16M15 0V16")
  '”'  => (19, "M3 0Q5 9-1 16M18 0Q20 9 14 16")
  '“'  => (19, "M5 0Q-1 7 1 16M20 0Q14 7 16 16")
  '„'  => (19, "M3 67Q5 75-1 82M18 67Q20 75 14 82")
  '«'  => (32, "M13 32L0 47L13 62M32 32L19 47L32 62")
  '»'  => (32, "M0 32L13 47L0 62M19 32L32 47L19 62")
  '('  => (15, "M15-3Q-14 41 15 85")
  ')'  => (15, "M0-3Q29 41 0 85")
  '-'  => (20, "M0 47H20")
  '–'  => (38, "M0 47H38")
  '—'  => (64, "M0 47H64")
  '&'  => (56, "M54 70L15 25C-2-7 47-8 36 18C31 30 0 35 0 53C0 77 45 78 53 39")
  '#'  => (50, "M20 0L10 70M40 0L30 70M3 23H50M0 47H47")
  else => none
}

// An accent is centered on x = 0, and placed to suit a small letter. Its path keeps between `left`
// and `right`.
pub data Accent { is_above: Bool, left: i8, right: i8, path: Str }

pub fn accent(mark: Char) -> Accent? {
  (is_above, left, right, path) = try accent_strokes(mark)
  Accent { is_above, left, right, path }
}

// The accent to draw for a mark on this letter, and how far right of its usual place.
pub table fit_accent(letter: Char, mark: Char) -> (Char, Int) {
  'i' or 'ı' | '\u{328}'              => (mark, -15)     // from the stem
  'A'        | '\u{328}'              => (mark, 13)      // from the right foot
  'g'        | '\u{326}' or '\u{327}' => ('\u{312}', 0)  // above, clear of the tail
  _          | _                      => (mark, 0)
}

table accent_strokes(mark: Char) -> (Bool, i8, i8, Str)? {
  '\u{300}' => (true, -7, 4, "M-7 0L4 10")                           // grave
  '\u{301}' => (true, -4, 7, "M7 0L-4 10")                           // acute
  '\u{302}' => (true, -11, 11, "M-11 10L0 0L11 10")                  // circumflex
  '\u{303}' => (true, -14, 14, "M-14 9C-6-7 6 18 14 2")              // tilde
  '\u{304}' => (true, -12, 12, "M-12 7H12")                          // macron
  '\u{306}' => (true, -11, 11, "M-11 1Q0 18 11 1")                   // breve
  '\u{307}' => (true, 0, 0, "M0 6V7")                                // dot
  '\u{308}' => (true, -9, 9, "M-9 6V7M9 6V7")                        // diaeresis
  '\u{30a}' => (true, -8, 8, "M-8 4a8 8 0 0 1 16 0a8 8 0 0 1-16 0")  // ring
  '\u{30b}' => (true, -9, 13, "M-2 0L-9 10M13 0L6 10")               // double acute
  '\u{30c}' => (true, -11, 11, "M-11 0L0 10L11 0")                   // caron
  '\u{312}' => (true, -2, 3, "M3-3Q-3 4-1 11")                       // turned comma
  '\u{326}' => (false, -2, 1, "M1 83L-2 92")                         // comma below
  '\u{327}' => (false, -5, 8, "M2 71L0 79C13 81 8 94-5 90")          // cedilla
  '\u{328}' => (false, 5, 18, "M15 70C0 80 5 94 18 88")              // ogonek
  else      => none
}
