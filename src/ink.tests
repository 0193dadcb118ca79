// Follows an SVG path as a pen would, to find where a letter's strokes really go.
import math { tau }
import scan { Scanner }

pub data Point { x: F64, y: F64 }

// The points run along the middle of each stroke, in the order that they're drawn.
pub data Ink { points: List<Point>, left: F64, right: F64 }

// How far along each line or curve its points are.
const shares: List<F64> = List.filled_by(33, step => F64(step) / 32.0)

pub fn Ink.new(path: Str) -> Ink {
  var scanner = scan.new(path), points = List<Point>(), start = Point { x: 0.0, y: 0.0 }
  while scanner.next() is some(command) {
    pen = points.last() else start
    if command == 'M' { start = read_point(edit scanner) }
    points.append(match command {
      'M' => [start]
      'Z' => curve([pen, start])
      'H' => curve([pen, Point { ..pen, x: read_number(edit scanner) }])
      'V' => curve([pen, Point { ..pen, y: read_number(edit scanner) }])
      'L' => read_curve(edit scanner, pen, degree: 1)
      'Q' => read_curve(edit scanner, pen, degree: 2)
      'C' => read_curve(edit scanner, pen, degree: 3)
      'A' | 'a' => read_arc(edit scanner, pen, is_relative: command == 'a')
      else => panic("an unknown command in a path")
    })
  }

  xs = points.map(point => point.x)
  (some(left), some(right)) = (xs.min(), xs.max()) else panic("a path draws nothing")
  Ink { points, left, right }
}

const digits = ascii_set("0123456789")

fn read_number(edit scanner: Scanner) -> F64 {
  scanner.skip_while(" ")
  sign = if scanner.eat("-") { -1.0 } else { 1.0 }
  sign * (scanner.eat_while(digits).to_float() else panic("a bad number in a path"))
}

fn read_point(edit scanner: Scanner) -> Point {
  x = read_number(edit scanner)
  Point { x, y: read_number(edit scanner) }
}

fn read_curve(edit scanner: Scanner, pen: Point, degree: Int) -> List<Point> {
  var controls: List<Point> = [pen]
  for _ in 0..degree { controls.push(read_point(edit scanner)) }
  curve(controls)
}

fn curve(controls: [Point]) -> List<Point> { shares.map(share => along(controls, share)) }

fn along(controls: [Point], share: F64) -> Point {
  if controls is [only] { return only }
  (from, to) = (along(controls[..controls.size - 1], share), along(controls[1..], share))
  Point { x: from.x + share * (to.x - from.x), y: from.y + share * (to.y - from.y) }
}

fn read_arc(edit scanner: Scanner, pen: Point, is_relative: Bool) -> List<Point> {
  radius = read_point(edit scanner)
  tilt = read_number(edit scanner)
  expect tilt == 0.0
  is_large = read_number(edit scanner) == 1.0
  direction = if read_number(edit scanner) == 1.0 { 1.0 } else { -1.0 }
  end = read_point(edit scanner)
  chord = if is_relative { end } else { Point { x: end.x - pen.x, y: end.y - pen.y } }

  // Scaled by its radii, the arc is part of a unit circle.
  (x, y) = (chord.x / radius.x, chord.y / radius.y)
  short_way = 2.0 * (x.hypot(y) / 2.0).asin()
  sweep = direction * if is_large { tau - short_way } else { short_way }
  first = y.atan2(x) - direction * tau / 4.0 - sweep / 2.0
  shares.map(share => Point {
    x: pen.x + radius.x * ((first + share * sweep).cos() - first.cos()),
    y: pen.y + radius.y * ((first + share * sweep).sin() - first.sin()),
  })
}

test "a stroke reaches as far as its curves and arcs bulge" {
  (path, left, right) = each(
    ("M5 0H9V3L-2 4Z", -2.0, 9.0),
    ("M0 0Q20 5 0 10", 0.0, 10.0),
    ("M0 0C-20 0-20 10 0 10", -15.0, 0.0),
    ("M10 0a20 5 0 0 1 0 10", 10.0, 30.0),
    ("M8 0A5 5 0 1 0 8 8", 0.0, 8.0),
    ("M8 0A5 5 0 0 0 8 8", 6.0, 8.0),
  )
  ink = Ink(path)
  expect (ink.left - left).abs() < 0.01 and (ink.right - right).abs() < 0.01
}
