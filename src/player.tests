// Plays the dot's animations as a browser would, to find where its ball is at any time.
import ./elements { Element }

// `bottom` is the y of the ball's lowest point.
pub data Ball { x: F64, bottom: F64, opacity: F64 }

// How one number changes. Its animations are in the order that they begin.
type Track { initial: F64, animations: List<Animation> = [] }

// `splines` is empty if the animation moves at a steady speed from each value to the next.
type Animation { begin: F64, end: F64, values: List<F64>, splines: List<Spline>, freezes: Bool }
type Spline { x1: F64, y1: F64, x2: F64, y2: F64 }

// The ball is moved and faded by each element from the dot's group down to its own circle.
type Layer { x: Track, y: Track, opacity: Track }

pub type Dot { layers: List<Layer>, at_rest: Ball }

pub fn Dot.new(element: Element) -> Dot {
  var dot = if element.get("id") == "ball" {
    expect element.name == "circle"
      and element.number("r") >= 10
      and element.text("fill").starts_with("#")
    x = if element.get("cx") is none { 0 } else { element.number("cx") }
    bottom = element.number("cy") + element.number("r")
    Dot { layers: [], at_rest: Ball { x: F64(x), bottom: F64(bottom), opacity: 1.0 } }
  } else {
    Dot(element.child(holds_ball))
  }

  expect element.get("transform") is none
  dot.layers.push(Layer {
    x: track(element, "transform", 0, initial: 0.0),
    y: track(element, "transform", 1, initial: 0.0),
    opacity: track(element, "opacity", 0, initial: number(element.get("opacity") else "1")),
  })

  dot
}

fn holds_ball(element: Element) -> Bool {
  element.get("id") == "ball" or element.children.any(holds_ball)
}

pub fn Dot.ball_at(self, time: F64) -> Ball {
  var ball = @at_rest
  for layer in @layers {
    ball.x += layer.x.at(time)
    ball.bottom += layer.y.at(time)
    ball.opacity *= layer.opacity.at(time)
  }

  ball
}

// Any other attribute could change what a browser does, without changing what this player does.
const understood = "attributeName type values from to begin dur fill calcMode keySplines"

// `column` says which of the numbers in each of the attribute's values to follow.
fn track(element: Element, attribute: Str, column: Int, initial: F64) -> Track {
  var found = Track { initial }
  for tag in element.children {
    if tag.get("attributeName") != attribute { continue }
    expect tag.attributes.all(((key, _)) => understood.words().has(key))
    begin = F64(tag.ms("begin"))
    if attribute == "opacity" and tag.name == "set" {
      expect tag.get("dur") is none
      values: List<F64> = [number(tag.text("to"))]
      found.animations.push(Animation { begin, end: begin, values, splines: [], freezes: true })
      continue
    }

    expect if attribute == "transform" {
      tag.name == "animateTransform" and tag.text("type") == "translate"
    } else {
      tag.name == "animate"
    }

    written = tag.get("values") else "{tag.text("from")};{tag.text("to")}"
    values = written.split(';').map(value => number(value.words().list()[column]))
    var splines = List<Spline>()
    if tag.get("calcMode") is some(mode) {
      splines = tag.text("keySplines").split(';').map(text => Spline(text))
      expect mode == "spline" and splines.size == values.size - 1
    }

    end = begin + F64(tag.ms("dur"))
    expect begin < end
    freezes = tag.get("fill") == "freeze"
    found.animations.push(Animation { begin, end, values, splines, freezes })
  }

  found.animations.sort_by(animation => animation.begin)
  found
}

fn number(text: Str) -> F64 { text.to_float() else panic("a bad number") }

// Of the animations that are running or frozen, the last to begin hides the others.
fn Track.at(self, time: F64) -> F64 {
  begun = @animations[..@animations.partition_point(animation => animation.begin <= time)]
  latest =
    begun.last_where(animation => time < animation.end or animation.freezes) else return @initial
  last = latest.values.size - 1
  if time >= latest.end { return latest.values[last] }

  progress = F64(last) * (time - latest.begin) / (latest.end - latest.begin)
  at = progress.floor().to_int() else panic("progress is between 0 and last")
  share = progress - F64(at)
  eased = latest.splines.get(at)?.y_at(share) else share
  latest.values[at] + eased * (latest.values[at + 1] - latest.values[at])
}

fn Spline.new(text: Str) -> Spline {
  [x1, y1, x2, y2] = text.words().map(number) else panic("a spline has two control points")
  Spline { x1, y1, x2, y2 }
}

fn Spline.y_at(self, x: F64) -> F64 {
  var low = 0.0, high = 1.0
  for _ in 0..40 {
    middle = (low + high) / 2.0
    if bezier(@x1, @x2, middle) <= x { low = middle } else { high = middle }
  }

  bezier(@y1, @y2, low)
}

fn bezier(first: F64, second: F64, t: F64) -> F64 {
  3.0 * t * (1.0 - t) * ((1.0 - t) * first + t * second) + t * t * t
}
