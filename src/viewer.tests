// Reads the program's SVG back, to find what a family would see and when. Positions are in the
// units of the stage, which is the group that holds the lines and the dot.
import ./elements { Element }
import ./glyphs
import ./ink { Ink }
import ./player { Dot }

pub data Fades { appears: Int = 0, shown: Int = 0, leaves: Int = 0, gone: Int = 0 }
pub data Line { y: Int, fades: Fades }

// How far a letter's strokes reach, from the start of its line and before that's shrunk to fit.
// Its accents count as part of it.
pub data Extent { left: F64, right: F64 }

// `left` and `right` are where the first and last letters start, and `middle` is halfway between
// the syllable's two edges. There's an extent for each character that isn't a space.
pub data Syllable {
  text: Text,
  line: Int,
  left: F64,
  right: F64,
  middle: F64,
  extents: List<Extent>,
  lights_up: Int,
  dims: Int,
}

// A hop ends at `x` and `y`.
pub data Hop { x: Int, y: Int, takes_off: Int, lands: Int }
pub data Count { text: Text, lights_up: Int, fades: Fades }
pub data Edges { left: F64, right: F64, top: F64, bottom: F64 }

pub data Seen {
  screen: Edges,
  dot: Dot,
  lines: List<Line> = [],
  syllables: List<Syllable> = [],
  hops: List<Hop> = [],
  counts: List<Count> = [],
}

pub fn watch(svg: Str) -> Seen {
  root = elements.parse(svg)
  expect root.name == "svg" and root.text("xmlns") == "http://www.w3.org/2000/svg"
  expect root.text("viewBox") == "0 0 1280 720"
  font = read_font(root.child(child => child.name == "defs"))
  foreground = root.child(child => child.name == "g")
  stage = foreground.child(group => group.children.any(is_dot))

  var seen = Seen { screen: screen_edges(stage), dot: Dot(stage.child(is_dot)) }
  for count in foreground.children {
    if count.get("class") != "count" { continue }
    seen.counts.push(Count {
      text: spelled(count.child(child => child.name == "g"), font),
      lights_up: animations(count, "fill")[0].ms("begin"),
      fades: fades(count),
    })
  }

  for line in stage.children {
    if line.get("class") == "line" { seen.add_line(line, font) }
  }

  for hop in animations(stage.child(is_dot), "transform") {
    (x, y) = pair(hop.text("values").cut(';').1 else panic("a hop has two ends"))
    seen.hops.push(Hop { x, y, takes_off: hop.ms("begin"), lands: hop.ms("begin") + hop.ms("dur") })
  }

  seen
}

// What each link to a letter draws, which for a space is nothing.
type Font = Map<Text, Ink?>

fn read_font(definitions: Element) -> Font {
  Map.of(definitions.children, path => {
    strokes = path.text("d")
    drawn: Ink? = if strokes.is_empty() { none } else { Ink(strokes) }
    ("#{path.text("id")}", drawn)
  })
}

fn is_dot(element: Element) -> Bool { element.get("id") == "dot" }

fn screen_edges(stage: Element) -> Edges {
  (x, y, scale) = transform(stage)
  Edges {
    left: F64(-x) / scale,
    right: F64(1280 - x) / scale,
    top: F64(-y) / scale,
    bottom: F64(720 - y) / scale,
  }
}

fn Seen.add_line(edit self, line: Element, font: Font) {
  (x, y, scale) = transform(line)
  for syllable in line.children {
    if syllable.get("class") != "syllable" { continue }
    starts = letters(syllable).map(letter => F64(x) + scale * F64(letter.number("x")))
    (left, right) = (starts[0], starts[starts.size - 1])
    text = spelled(syllable, font)
    last_letter =
      glyphs.shape(text.char_list()[starts.size - 1]) else panic("the font lacks a letter")
    colors = animations(syllable, "stroke")
    @syllables.push(Syllable {
      text,
      line: @lines.size,
      left,
      right,
      middle: (left + right + scale * F64(last_letter.width)) / 2.0,
      extents: extents(syllable, font),
      lights_up: colors[0].ms("begin"),
      dims: colors[1].ms("begin"),
    })
  }

  @lines.push(Line { y, fades: fades(line) })
}

fn animations(element: Element, attribute: Str) -> List<Element> {
  element.children.filter(child => child.get("attributeName") == attribute)
}

// The element has to come once, unless it's there from the start, and then go for good.
fn fades(element: Element) -> Fades {
  var found = Fades {}, opacity = element.number("opacity")
  changes = animations(element, "opacity")
  expect (opacity, changes.size) is (0, 2) | (1, 1)
  for change in changes {
    is_sudden = change.name == "set"
    expect is_sudden or (change.number("from") == opacity and change.get("fill") == "freeze")
    opacity = 1 - opacity
    expect change.number("to") == opacity

    start = change.ms("begin")
    end = start + if is_sudden { 0 } else { change.ms("dur") }
    expect is_sudden or start < end
    found = if opacity == 1 {
      Fades { appears: start, shown: end }
    } else {
      Fades { ..found, leaves: start, gone: end }
    }
  }

  found
}

fn letters(element: Element) -> List<Element> {
  element.children.filter(child => child.name == "use")
}

// An accent is drawn just before its letter.
fn extents(syllable: Element, font: Font) -> List<Extent> {
  characters = spelled(syllable, font).char_list()
  var found = List<Extent>()
  for at, letter in letters(syllable) {
    reach = extent(letter, font) else continue
    if at > 0 and glyphs.accent(characters[at - 1]) is not none {
      edit whole = found[found.size - 1]
      whole = Extent { left: min(whole.left, reach.left), right: max(whole.right, reach.right) }
    } else {
      found.push(reach)
    }
  }

  found
}

fn extent(letter: Element, font: Font) -> Extent? {
  drawn = try (font.get(letter.text("href")) else panic("a letter isn't defined"))
  x = F64(letter.number("x"))
  Extent { left: x + drawn.left, right: x + drawn.right }
}

// A letter that the SVG doesn't define would be left blank.
fn spelled(element: Element, font: Font) -> Text {
  var text = ""
  for letter in letters(element) {
    link = letter.text("href")
    expect font.has(link)
    code = link.trim_prefix("#g").to_int() else panic("a bad link")
    text.push_char(Char.of(u32(code)) else panic("a bad letter"))
  }

  text
}

// Reads "translate(x y) scale(factor)".
fn transform(element: Element) -> (Int, Int, F64) {
  written = element.text("transform")
  (corner, factor) = written.trim_prefix("translate(").trim_suffix(")").cut_text(") scale(")
  (x, y) = pair(corner)
  (x, y, factor?.to_float() else panic("a bad scale"))
}

fn pair(text: Str) -> (Int, Int) {
  (first, second) = text.cut(' ')
  (some(x), some(y)) = (first.to_int(), second?.to_int()) else panic("a bad point")
  (x, y)
}
