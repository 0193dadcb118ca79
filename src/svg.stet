// Writes a show as an SVG that's animated by SMIL, so it needs no font, and no script unless it
// has a sound.
//
// Html doesn't allow a number in an animation's attributes, so this builds plain text. The song's
// own words reach it only through `escaped`.
import markup
import ./countdown { Countdown, counts }
import ./cues
import ./dot { Hop }
import ./font { Lettering }
import ./palette { gold, night_blue }
import ./placement { Frame, PlacedLine, Point }
import ./playback
import ./scenery
import ./screen
import ./show { Show }

const waiting_color = "#f4f5ff"
const singing_color = gold
const sung_color = "#8790cf"

// In the font's units.
const dot_radius = 18
const resting_y = -27
const hop_height = 64

pub fn draw(title: Lettering?, show: Show, wav: [u8]? = none) -> Text {
  placed = List.filled_by(show.lines.size, at => placement.place_line(show, at))
  zoom = F64(screen.zoom(show.rows)) / 100.0
  var svg = """
    <svg xmlns="http://www.w3.org/2000/svg" viewBox="0 0 {screen.width} {screen.height}" style="background:{night_blue}">
    <title>{escaped(title?.text else "Sing along")}</title>
    <defs>
    {glyph_paths(title, show)}</defs>
    {scenery.backdrop()}<g fill="none" stroke-width="8" stroke-linecap="round" stroke-linejoin="round">

    """
  if title is some(lettering) { svg.add(caption(lettering)) }
  for count_in in show.countdowns { svg.add(draw_countdown(count_in)) }

  svg.add("<g transform=\"translate({screen.width / 2} {screen.center_y}) scale({zoom})\">\n")
  for at, line in placed { svg.add(draw_line(show, at, line)) }
  svg.add(draw_dot(show.hops, placed.flat_map(line => line.tops)))
  svg.add("</g>\n</g>\n")
  if wav is some(sound) { svg.add(playback.elements(sound)) }
  svg.add("</svg>\n")
  svg
}

fn escaped(words: Str) -> Text {
  html: Html = "{words}"
  html.xml()
}

// Defines each letter that's used, once.
fn glyph_paths(title: Lettering?, show: Show) -> Text {
  var used = Set<Char>()
  for number in 1..=counts { used.extend(characters(numeral(number))) }
  if title is some(lettering) { used.extend(characters(lettering)) }
  for syllable in show.syllables { used.extend(characters(syllable.lettering)) }
  used.map(character => "<path id=\"g{Int(character)}\" d=\"{font.path(character)}\"/>\n").join("")
}

fn characters(lettering: Lettering) -> List<Char> { lettering.glyphs.map(glyph => glyph.character) }

fn letters(lettering: Lettering, x: Int) -> Text {
  var text = ""
  for glyph in lettering.glyphs {
    y = if glyph.y == 0 { "" } else { " y=\"{glyph.y}\"" }
    text.add("<use href=\"#g{Int(glyph.character)}\" x=\"{x + glyph.x}\"{y}/>")
  }

  text
}

fn transform(frame: Frame) -> Text {
  "translate({frame.corner.x} {frame.corner.y}) scale({frame.scale})"
}

fn caption(title: Lettering) -> Text {
  frame = placement.centered(title.width, max_width: 3600, y: 0)
  """
    <g stroke="{sung_color}" transform="translate({screen.width / 2} 678) scale(.3) {transform(frame)}">
    {letters(title, 0)}
    </g>

    """
}

fn draw_line(show: Show, at: Int, placed: PlacedLine) -> Text {
  showing = show.showings[at]
  syllables = show.syllables_of(show.lines[at])

  // A line that's up from the start is visible even to a viewer that can't animate.
  is_up = showing.shown == 0
  var text = """
    <g class="line" opacity="{if is_up { 1 } else { 0 }}" transform="{transform(placed.frame)}">
    <desc>{escaped(cues.words(syllables))}</desc>

    """
  if not is_up { text.add(fade(1, showing.appears, showing.shown)) }
  text.add(fade(0, showing.leaves, showing.gone))

  for position, syllable in syllables {
    text.add("""
      <g class="syllable" stroke="{waiting_color}">{letters(syllable.lettering, placed.offsets[position])}
      <set attributeName="stroke" to="{singing_color}" begin="{syllable.start}ms"/>
      <set attributeName="stroke" to="{sung_color}" begin="{syllable.end}ms"/>
      </g>

      """)
  }

  text + "</g>\n"
}

// `tops` has the top center of every syllable in the song. The group slides from one to the next,
// while the ball inside it goes up and down.
fn draw_dot(hops: [Hop], tops: [Point]) -> Text {
  var travel = "", bounces = ""
  for at, hop in hops {
    to = tops[at]
    from = if hop.drops_in() { to } else { tops[at - 1] }
    travel.add(during(hop, "values=\"{from.x} {from.y};{to.x} {to.y}\""))
    bounces.add(during(hop, bounce(hop, climb: max(from.y - to.y, 0))))

    if hop.fade_in is some(span) { travel.add(fade(1, span.start, span.end)) }
    if hop.fade_out is some(span) { travel.add(fade(0, span.start, span.end)) }
  }

  """
    <g id="dot" opacity="0">
    {travel}<g>
    {bounces}<circle cy="{resting_y}" r="{3 * dot_radius}" fill="url(#glow)"/>
    <circle id="ball" cy="{resting_y}" r="{dot_radius}" fill="{gold}"/>
    </g>
    </g>

    """
}

// Each hop has its own start time, so no error can build up from one to the next.
fn during(hop: Hop, movement: Str) -> Text {
  timing = "begin=\"{hop.takes_off}ms\" dur=\"{hop.lands - hop.takes_off}ms\" fill=\"freeze\""
  "<animateTransform attributeName=\"transform\" type=\"translate\" {movement} {timing}/>\n"
}

// These splines are the two halves of a parabola.
const rising = ".333 .667 .667 1"
const falling = ".333 0 .667 .333"

fn bounce(hop: Hop, climb: Int) -> Text {
  // A quick note gets a low hop, as it would from a real ball. A hop to a higher row needs more
  // height, so that the dot comes down on its syllable and doesn't rise through it.
  height = min(18 + (hop.lands - hop.takes_off) / 16, hop_height) + climb / 3
  if hop.drops_in() {
    "values=\"0 {-height};0 0\" calcMode=\"spline\" keySplines=\"{falling}\""
  } else {
    "values=\"0 0;0 {-height};0 0\" calcMode=\"spline\" keySplines=\"{rising};{falling}\""
  }
}

// A row of numbered lanterns, which light up in turn and then go out.
fn draw_countdown(count_in: Countdown) -> Text {
  var text = ""
  for count in 0..counts {
    number = numeral(counts - count)
    start = count_in.start + count * count_in.step
    x = screen.width / 2 + 40 * (2 * count + 1 - counts)
    text.add("""
      <g class="count" opacity="0" fill="{sung_color}" transform="translate({x} 46) scale(.48)">
      <set attributeName="fill" to="{singing_color}" begin="{start}ms"/>

      """)
    text.add(fade(1, count_in.start, count_in.start + count_in.step / 8))
    text.add(fade(0, start + count_in.step * 3 / 4, start + count_in.step))
    text.add("""
      <circle r="62"/>
      <g fill="none" stroke="{night_blue}" stroke-width="11" transform="translate(0 {-font.capital_height / 2})">
      {letters(number, -number.width / 2)}
      </g>
      </g>

      """)
  }

  text
}

fn numeral(number: Int) -> Lettering {
  Lettering("{number}") catch _ { panic("the font has every digit") }
}

// Fades the enclosing element in to an opacity of 1, or out to 0.
fn fade(opacity: Int, start: Int, end: Int) -> Text {
  change = "attributeName=\"opacity\" to=\"{opacity}\" begin=\"{start}ms\""
  if start == end { return "<set {change}/>\n" }  // SMIL has no animation of zero length.
  "<animate {change} dur=\"{end - start}ms\" from=\"{1 - opacity}\" fill=\"freeze\"/>\n"
}
