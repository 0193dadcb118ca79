// The night sky behind the words.
import random
import ./palette { night_blue }
import ./screen

// These are in pixels. The moon's place is its center.
const moon_x = 1186
const moon_y = 70
const moon_radius = 36

const sky = """
  <linearGradient id="sky" x2="0" y2="1">
  <stop stop-color="{night_blue}"/><stop offset=".6" stop-color="#1b2056"/><stop offset="1" stop-color="#4a3473"/>
  </linearGradient>
  <radialGradient id="glow">
  <stop stop-color="#ffe9a8" stop-opacity=".5"/><stop offset="1" stop-color="#ffe9a8" stop-opacity="0"/>
  </radialGradient>
  <rect width="{screen.width}" height="{screen.height}" fill="url(#sky)"/>

  """

const moon_and_hills = """
  <circle cx="{moon_x}" cy="{moon_y}" r="66" fill="url(#glow)" opacity=".4"/>
  <path d="M{moon_x} {moon_y - moon_radius}a{moon_radius} {moon_radius} 0 1 0 34 48a30 30 0 0 1-34-48" fill="#fbeec1"/>
  <path d="M0 660Q150 630 360 652T820 640T{screen.width} 636V{screen.height}H0Z" fill="#1d1c4a"/>
  <path d="M96 660v-28h-8l30-24l12 10v-8h7v13l11 9h-8v28z" fill="#1d1c4a"/>
  <path d="M111 630h6v6h-6zm8 0h6v6h-6zm-8 8h6v6h-6zm8 0h6v6h-6z" fill="#ffd76a"/>
  <path d="M0 676Q300 668 520 652T980 654T{screen.width} 670V{screen.height}H0Z" fill="#0e1030"/>

  """

pub fn backdrop() -> Text { "{sky}{stars()}{moon_and_hills}" }

// Stars keep to the edges, where they can't be taken for punctuation or for the dot.
fn stars() -> Text {
  var rng = random.new(7), text = ""
  for _ in 0..260 {
    x = rng.below(screen.width)
    y = rng.below(560)
    from_center = (x - screen.width / 2).abs()
    if from_center < (if y < 90 { 150 } else { screen.text_width / 2 + 10 }) { continue }
    if is_behind_moon(x, y) { continue }
    text.add("""
      <circle cx="{x}" cy="{y}" r="1.{rng.below(10)}" fill="#dfe4ff" opacity=".7">
      <animate attributeName="opacity" values=".7;.2;.7" dur="{4 + rng.below(6)}s" repeatCount="indefinite"/>
      </circle>

      """)
  }

  text
}

fn is_behind_moon(x: Int, y: Int) -> Bool {
  reach = moon_radius + 9
  (x - moon_x).abs() < reach and (y - moon_y).abs() < reach
}
