// Reads the program's SVG back, to find what a family would see and when.

pub data Fades { appears: Int = 0, shown: Int = 0, leaves: Int = 0, gone: Int = 0 }
pub data Line { y: Int, fades: Fades }

// `left` and `right` are where the first and last letters start.
pub data Syllable { text: Text, line: Int, left: F64, right: F64, lights_up: Int }
pub data Landing { x: Int, y: Int, time: Int }
pub data Count { text: Text, lights_up: Int, fades: Fades }

pub data Seen {
  lines: List<Line> = [],
  syllables: List<Syllable> = [],
  landings: List<Landing> = [],
  counts: List<Count> = [],
}

pub fn watch(svg: Str) -> Seen {
  var seen = Seen {}
  (stage, some(dot)) = svg.cut_text("id=\"dot\"") else panic("there's no dot")
  sections = stage.split_text("class=\"line\"").list()
  for count in sections[0].split_text("class=\"count\"").list()[1..] {
    seen.counts.push(Count {
      text: spelled(count),
      lights_up: ms(count, "begin"),
      fades: fades(count),
    })
  }

  for line in sections[1..] { seen.add_line(line) }

  for hop in dot.cut_text("<g>").0.lines().filter(tag => tag.starts_with("<animateTransform")) {
    (x, y) = pair(attribute(hop, "values").cut(';').1 else panic("a hop has two ends"))
    seen.landings.push(Landing { x, y, time: ms(hop, "begin") + ms(hop, "dur") })
  }

  seen
}

fn Seen.add_line(edit self, markup: Str) {
  (x, y) = pair(between(markup, "translate(", ")"))
  scale = between(markup, "scale(", ")").to_float() else panic("a bad scale")
  for syllable in markup.split_text("class=\"syllable\"").list()[1..] {
    starts = letters(syllable).map(letter => F64(x) + scale * F64(number(attribute(letter, "x"))))
    @syllables.push(Syllable {
      text: spelled(syllable),
      line: @lines.size,
      left: starts[0],
      right: starts[starts.size - 1],
      lights_up: ms(syllable, "begin"),
    })
  }

  @lines.push(Line { y, fades: fades(markup) })
}

fn fades(markup: Str) -> Fades {
  var found = Fades {}, is_visible = attribute(markup, "opacity") == "1"
  for tag in markup.lines().filter(tag => tag.contains("attributeName=\"opacity\"")) {
    start = ms(tag, "begin")
    end = start + if tag.starts_with("<set") { 0 } else { ms(tag, "dur") }
    is_visible = not is_visible
    expect attribute(tag, "to") == if is_visible { "1" } else { "0" }
    found = if is_visible {
      Fades { appears: start, shown: end }
    } else {
      Fades { ..found, leaves: start, gone: end }
    }
  }

  found
}

fn letters(markup: Str) -> List<Str> { copy markup.split_text("<use").list()[1..] }

fn spelled(markup: Str) -> Text {
  letters(markup).map(letter => "{Char(u8(number(between(letter, "#g", "\""))))}").join("")
}

fn between(text: Str, opening: Str, closing: Str) -> Str {
  after = text.cut_text(opening).1 else panic("the markup lacks something")
  after.cut_text(closing).0
}

fn attribute(markup: Str, name: Str) -> Text { between(markup, " {name}=\"", "\"") }
fn number(text: Str) -> Int { text.to_int() else panic("a bad number") }
fn ms(markup: Str, name: Str) -> Int { number(attribute(markup, name).trim_suffix("ms")) }

fn pair(text: Str) -> (Int, Int) {
  (x, some(y)) = text.cut(' ') else panic("a bad point")
  (number(x), number(y))
}
