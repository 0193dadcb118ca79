// The night sky behind the words.
import random
import ./screen

const sky = """
  <linearGradient id="sky" x2="0" y2="1">
  <stop stop-color="#0b1133"/><stop offset=".6" stop-color="#1b2056"/><stop offset="1" stop-color="#4a3473"/>
  </linearGradient>
  <radialGradient id="glow">
  <stop stop-color="#ffe9a8" stop-opacity=".5"/><stop offset="1" stop-color="#ffe9a8" stop-opacity="0"/>
  </radialGradient>
  <rect width="1280" height="720" fill="url(#sky)"/>

  """

const moon_and_hills = """
  <circle cx="1186" cy="70" r="66" fill="url(#glow)" opacity=".4"/>
  <path d="M1186 34a36 36 0 1 0 34 48a30 30 0 0 1-34-48" fill="#fbeec1"/>
  <path d="M0 660Q150 630 360 652T820 640T1280 636V720H0Z" fill="#1d1c4a"/>
  <path d="M96 660v-28h-8l30-24l12 10v-8h7v13l11 9h-8v28z" fill="#1d1c4a"/>
  <path d="M111 630h6v6h-6zm8 0h6v6h-6zm-8 8h6v6h-6zm8 0h6v6h-6z" fill="#ffd76a"/>
  <path d="M0 676Q300 668 520 652T980 654T1280 670V720H0Z" fill="#0e1030"/>

  """

pub fn backdrop() -> Text { "{sky}{stars()}{moon_and_hills}" }

// Stars keep to the edges, where they can't be taken for punctuation or for the dot.
fn stars() -> Text {
  var rng = random.new(7), text = ""
  for _ in 0..260 {
    x = rng.below(screen.width)
    y = rng.below(560)
    from_center = (x - screen.width / 2).abs()
    if from_center < (if y < 90 { 150 } else { screen.text_width / 2 + 10 }) { continue }
    if (x - 1186).abs() < 45 and (y - 70).abs() < 45 { continue }  // It would be behind the moon.
    text.add("""
      <circle cx="{x}" cy="{y}" r="1.{rng.below(10)}" fill="#dfe4ff" opacity=".7">
      <animate attributeName="opacity" values=".7;.2;.7" dur="{4 + rng.below(6)}s" repeatCount="indefinite"/>
      </circle>

      """)
  }

  text
}
