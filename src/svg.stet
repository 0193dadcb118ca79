// Writes a show as an SVG that's animated by SMIL, so it needs no script and no font.
//
// Html doesn't allow a number in an animation's attributes, so this builds plain text. The song's
// own words reach it only through `escaped`.
import markup
import ./cues
import ./font { Lettering }
import ./placement { Frame, PlacedLine }
import ./scenery
import ./screen
import ./show { Show }

const waiting_color = "#f4f5ff"
const singing_color = "#ffd24d"
const sung_color = "#8790cf"

pub fn draw(title: Lettering?, show: Show) -> Text {
  placed = List.filled_by(show.lines.size, at => placement.place_line(show, at))
  zoom = F64(screen.zoom(show.rows)) / 100.0
  var svg = """
    <svg xmlns="http://www.w3.org/2000/svg" viewBox="0 0 {screen.width} {screen.height}" style="background:#0b1133">
    <title>{escaped(title?.text else "Sing along")}</title>
    <defs>
    {glyph_paths(title, show)}</defs>
    {scenery.backdrop()}<g fill="none" stroke-width="8" stroke-linecap="round" stroke-linejoin="round">

    """
  if title is some(lettering) { svg.add(caption(lettering)) }

  svg.add("<g transform=\"translate({screen.width / 2} {screen.center_y}) scale({zoom})\">\n")
  for at, line in placed { svg.add(draw_line(show, at, line)) }
  svg.add("</g>\n</g>\n</svg>\n")
  svg
}

fn escaped(words: Str) -> Text {
  html: Html = "{words}"
  html.xml()
}

// Defines each letter that's used, once.
fn glyph_paths(title: Lettering?, show: Show) -> Text {
  var used = Set<Char>()
  if title is some(lettering) { used.extend(characters(lettering)) }
  for syllable in show.syllables { used.extend(characters(syllable.lettering)) }
  used.map(character => "<path id=\"g{Int(character)}\" d=\"{font.path(character)}\"/>\n").join("")
}

fn characters(lettering: Lettering) -> List<Char> { lettering.glyphs.map(glyph => glyph.character) }

fn letters(lettering: Lettering, x: Int) -> Text {
  var text = ""
  for glyph in lettering.glyphs {
    y = if glyph.y == 0 { "" } else { " y=\"{glyph.y}\"" }
    text.add("<use href=\"#g{Int(glyph.character)}\" x=\"{x + glyph.x}\"{y}/>")
  }

  text
}

fn transform(frame: Frame) -> Text {
  "translate({frame.corner.x} {frame.corner.y}) scale({frame.scale})"
}

fn caption(title: Lettering) -> Text {
  frame = placement.centered(title.width, max_width: 3600, y: 0)
  """
    <g stroke="{sung_color}" transform="translate({screen.width / 2} 678) scale(.3) {transform(frame)}">
    {letters(title, 0)}
    </g>

    """
}

fn draw_line(show: Show, at: Int, placed: PlacedLine) -> Text {
  showing = show.showings[at]
  syllables = show.syllables_of(show.lines[at])

  // A line that's up from the start is visible even to a viewer that can't animate.
  is_up = showing.shown == 0
  var text = """
    <g class="line" opacity="{if is_up { 1 } else { 0 }}" transform="{transform(placed.frame)}">
    <desc>{escaped(cues.words(syllables))}</desc>

    """
  if not is_up { text.add(fade(1, showing.appears, showing.shown)) }
  text.add(fade(0, showing.leaves, showing.gone))

  for position, syllable in syllables {
    text.add("""
      <g class="syllable" stroke="{waiting_color}">{letters(syllable.lettering, placed.offsets[position])}
      <set attributeName="stroke" to="{singing_color}" begin="{syllable.start}ms"/>
      <set attributeName="stroke" to="{sung_color}" begin="{syllable.end}ms"/>
      </g>

      """)
  }

  text + "</g>\n"
}

// Fades the enclosing element in to an opacity of 1, or out to 0.
fn fade(opacity: Int, start: Int, end: Int) -> Text {
  change = "attributeName=\"opacity\" to=\"{opacity}\" begin=\"{start}ms\""
  if start == end { return "<set {change}/>\n" }  // SMIL has no animation of zero length.
  "<animate {change} dur=\"{end - start}ms\" from=\"{1 - opacity}\" fill=\"freeze\"/>\n"
}
