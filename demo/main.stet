// Draws a packing as SVG, on standard output.
//
//     main                      the packing -6, 11, 14, 15
//     main A B C                the gaps between circles of these curvatures
//     main A B C X Y REACH      the same, within REACH of the point X, Y
//     main rose                 the rose window in README.md

import apollonian {
  Circle, Drawing, Group, Letter, Packing, Point, Shape, Window, fill, fill_drawing,
}
import markup

const pixels = 1000.0
const paper = "#fbf6ec"
const ink = "#22303c"

table color(letter: Letter) -> Str {
  :a => "#e4674b"
  :b => "#f0bb54"
  :c => "#4fb0a5"
  :d => "#9dbfe0"
}

data Usage {}

Usage is Shown {
  fn text(self) -> Text {
    "expected rose, or three curvatures and then optionally X, Y and REACH"
  }
}

fn main() {
  if Env.args() is ["rose"] { return Console.print(rose_window().text()) }

  numbers = Env.args().map(arg => arg.to_float() else fail Usage {})
  group = match numbers {
    [] => Group.whole(-6, 11, 14, 15)
    [a, b, c] | [a, b, c, _, _, _] => Group.of_three(a, b, c)
    else => fail Usage {}
  }

  window = match numbers {
    [_, _, _, x, y, reach] => Window.around(Point { x, y }, reach)
    else => overview(group)
  }

  Console.print(picture(group, window).text())
}

// All of a ring, or else the surroundings of the smallest starting circle.
fn overview(group: Group) -> Window {
  shapes = group.shapes()
  if shapes[0] is :ring(center, radius) { return Window.around(center, radius * 1.04) }
  :disc(center, radius) = shapes[3] else panic("the last of a group is a disc")
  Window.around(center, radius * 4.5)
}

fn picture(group: Group, window: Window) -> Html {
  svg(fill(group, window, pixel_in(window) / 2.0), window, drawn: 0)
}

fn rose_window() -> Html {
  hub = Point { x: 100.0, y: 50.0 }
  var shapes: List<Shape> = [:ring(hub, 30.0), :disc(hub, 10.0)]
  for (x, y) in [
    (120.0, 50.0),
    (110.0, 67.321),
    (90.0, 67.321),
    (80.0, 50.0),
    (90.0, 32.679),
    (110.0, 32.679),
  ] {
    shapes.push(:disc(Point { x, y }, 10.0))
  }

  window = Window.around(hub, 31.25)
  svg(fill_drawing(Drawing.new(shapes, 0.001), window, 0.15), window, drawn: shapes.size)
}

fn pixel_in(window: Window) -> F64 { (window.right - window.left) / pixels }

// A drawn circle's letter means nothing, so those are left the color of the paper.
fn svg(packing: Packing, window: Window, drawn: Int) -> Html {
  parts = packing.circles.map(circle => {
    draw(circle, window, if circle.index < drawn { paper } else { color(circle.letter) })
  })

  """
    <svg xmlns="http://www.w3.org/2000/svg" width="{pixels}" height="{pixels}"
      font-family="sans-serif" text-anchor="middle">
    <rect width="{pixels}" height="{pixels}" fill="{paper}"/>
    {parts}</svg>
    """
}

// It draws in pixels, because a viewer's own floats are too coarse for a deep zoom.
fn draw(circle: Circle, window: Window, paint: Str) -> Html {
  pixel = pixel_in(window)
  match circle.shape {
    :line(height) => {
      y = ((window.top - height) / pixel).round_to(2)
      "<line x1='0' y1='{y}' x2='{pixels}' y2='{y}' stroke='{ink}' stroke-width='2'/>\n"
    }
    :ring(center, radius) | :disc(center, radius) => {
      x = ((center.x - window.left) / pixel).round_to(2)
      y = ((window.top - center.y) / pixel).round_to(2)
      r = (radius / pixel).round_to(2)
      if circle.shape is :ring(_, _) { return "<circle cx='{x}' cy='{y}' r='{r}' fill='{ink}'/>\n" }
      "<circle cx='{x}' cy='{y}' r='{r}' fill='{paint}'/>{label(circle, x, y, r)}\n"
    }
  }
}

// A whole curvature is written in its circle, if there's room to read it.
fn label(circle: Circle, x: F64, y: F64, r: F64) -> Html {
  digits = "{circle.whole_curvature else return ""}"
  size = (r * min(0.8, 2.4 / F64(digits.size))).round()
  if size < 8.0 { return "" }
  "<text x='{x}' y='{(y + size * 0.36).round()}' font-size='{size}' fill='{ink}'>{digits}</text>"
}
