// What an SVG needs to play a sound along with its animation.
import codec
import ./palette { gold, night_blue }
import ./screen

const script: Str = embed "playback.js"

// The script shows the sign, so that there's none in a viewer where it would do nothing.
pub fn elements(wav: [u8]) -> Text {
  """
    <g id="play-sign" display="none" cursor="pointer" role="button" aria-label="Play">
    <rect width="{screen.width}" height="{screen.height}" fill="{night_blue}" opacity=".45"/>
    <g transform="translate({screen.width / 2} {screen.height / 2})">
    <circle r="84" fill="{gold}" stroke="{night_blue}" stroke-width="10"/>
    <path d="M-24-38L42 0L-24 38Z" fill="{night_blue}" stroke="{night_blue}" stroke-width="10" stroke-linejoin="round"/>
    </g>
    </g>
    <foreignObject width="0" height="0">
    <audio xmlns="http://www.w3.org/1999/xhtml" id="sound" preload="auto" src="data:audio/wav;base64,{codec.base64(wav)}"></audio>
    </foreignObject>
    <script><![CDATA[
    {script}]]></script>

    """
}
