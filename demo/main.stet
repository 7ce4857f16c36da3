// Prints an SVG picture of nine things that the package can do to one path.
import bezier { Space }
import markup

data Point { x: F64, y: F64 }

fn x_of(point: Point) -> F64 { point.x }
fn y_of(point: Point) -> F64 { point.y }
fn xy(x: F64, y: F64) -> Point { Point { x, y } }

const plane = Space<Point>.new_2d(x_of, y_of, xy)

type Path = bezier.Path<Point>

// It has a cusp at the top, and a corner at the bottom.
fn heart() -> Path {
  plane.closed_path(xy(100, 65), [
    :cubic_to(xy(100, 15), xy(185, 15), xy(175, 80)),
    :quadratic_to(xy(168, 120), xy(100, 175)),
    :quadratic_to(xy(32, 120), xy(25, 80)),
    :cubic_to(xy(15, 15), xy(100, 15), xy(100, 65)),
  ])
}

fn flattened(path: Path) -> List<Html> {
  corners = path.flatten(4.0)
  [polyline(corners, "crimson")] + corners.map(corner => dot(corner, "crimson"))
}

fn halves(path: Path) -> List<Html> {
  ruler = path.ruler(0.01)
  (first, second) = path.split(ruler.position_at(ruler.length() / 3.0))
  [stroke(first, "crimson"), stroke(second, "royalblue"), dot(first.end(), "black")]
}

fn boxed(path: Path) -> List<Html> {
  bezier.Bounds { min: low, max: high } = path.bounds()
  [polyline([low, xy(high.x, low.y), high, xy(low.x, high.y), low], "seagreen")]
}

fn sampled(path: Path) -> List<Html> {
  path.ruler(0.01).sample(36).map(point => dot(point, "royalblue"))
}

fn dashed(path: Path) -> List<Html> {
  // This stretches the pattern to fit the path a whole number of times.
  ruler = path.ruler(0.01)
  unit = ruler.length() / (14.0 * 5.0)
  ruler.dash([3.0 * unit, unit, 0.0, unit], 1.5 * unit).map(dash => stroke(dash, "darkorange"))
}

fn nearest_points(path: Path) -> List<Html> {
  var marks = List<Html>()
  for target in [xy(15, 25), xy(85, 15), xy(140, 75), xy(90, 125), xy(170, 165), xy(30, 160)] {
    marks.push(polyline([target, path.nearest(target, 0.01).point], "purple"))
    marks.push(dot(target, "purple"))
  }

  marks
}

fn stroked(path: Path) -> List<Html> { [filled(path.stroke(16, 0.1), "teal")] }

// This draws the polygons' edges too, to show that they may overlap.
fn stroked_top(path: Path) -> List<Html> {
  ruler = path.ruler(0.01)
  top = path.section(ruler.position_at(-150), ruler.position_at(150))
  polygons = top.stroke(36, 0.1, :round, :round)
  [filled(polygons, "paleturquoise")] + polygons.map(polygon => polyline(polygon, "teal"))
}

fn stroked_dashes(path: Path) -> List<Html> {
  ruler = path.ruler(0.01)
  unit = ruler.length() / (8.0 * 4.0)
  pattern = [2.0 * unit, unit, 0.0, unit]
  [filled(ruler.stroke_dashes(pattern, 9, 0.1, :square, offset: unit), "teal")]
}

fn pair(point: Point) -> Text { "{point.x.to_fixed(2)},{point.y.to_fixed(2)}" }

fn stroke(path: Path, color: Str) -> Html {
  steps = path.segments().map(segment => match segment {
    :line_to(end) => "L{pair(end)}"
    :quadratic_to(control, end) => "Q{pair(control)} {pair(end)}"
    :cubic_to(first, second, end) => "C{pair(first)} {pair(second)} {pair(end)}"
  })

  drawing = "M{pair(path.start())}{steps.join("")}"
  "<path d='{drawing}' stroke='{color}' stroke-width='3'/>"
}

fn polyline(points: [Point], color: Str) -> Html {
  "<polyline points='{points.map(pair).join(" ")}' stroke='{color}'/>"
}

// A stroke's polygons have to be filled together, so they're one SVG path.
fn filled(polygons: [List<Point>], color: Str) -> Html {
  drawing = polygons.map(polygon => "M{polygon.map(pair).join(" ")}Z").join("")
  "<path d='{drawing}' fill='{color}' fill-rule='nonzero'/>"
}

fn dot(point: Point, color: Str) -> Html {
  "<circle cx='{point.x.to_fixed(2)}' cy='{point.y.to_fixed(2)}' r='2.5' fill='{color}'/>"
}

fn main() {
  path = heart()
  panels = [
    ("flatten", flattened(path)),
    ("split", halves(path)),
    ("bounds", boxed(path)),
    ("sample", sampled(path)),
    ("dash", dashed(path)),
    ("nearest", nearest_points(path)),
    ("stroke", stroked(path)),
    ("round caps", stroked_top(path)),
    ("stroke dashes", stroked_dashes(path)),
  ]

  var groups = List<Html>()
  for i, (title, marks) in panels {
    groups.push("""
      <g transform="translate({i % 3 * 200} {i / 3 * 220})">
        {stroke(path, "#eee")}{marks}
        <text x="100" y="202" fill="black">{title}</text>
      </g>
      """)
  }

  picture: Html = """
    <svg xmlns="http://www.w3.org/2000/svg" viewBox="0 0 600 660" fill="none" stroke-linecap="round"
      stroke-linejoin="round" font-family="sans-serif" text-anchor="middle">{groups}</svg>
    """
  Console.print(picture.text())
}
