// An SVG picture that shows x from -400 to 400, and y from 0 at the bottom to 800. It ignores z.

import branches { Drawing, Point, point }
import markup

pub type Picture { shapes: List<Html> }

pub fn Picture.new() -> Picture { Picture { shapes: [] } }

pub fn Picture.disc(edit self, center: Point, radius: F64, color: Str) {
  @shapes.push(
    "<circle cx='{x(center)}' cy='{y(center)}' r='{radius.to_fixed(1)}' fill='{color}'/>\n"
  )
}

pub fn Picture.polygon(edit self, corners: [Point], color: Str) {
  points = corners.map(pair).join(" ")
  @shapes.push("<polygon points='{points}' fill='{color}'/>\n")
}

// Draws each stroke as one filled path, since the width of an SVG line can't vary along it.
pub fn Picture.strokes(edit self, drawing: Drawing, color: Str) {
  var paths = List<Html>()
  for stroke in drawing.strokes {
    centers = stroke.nodes.map(node => drawing.nodes[node].position)
    paths.push("<path d='{silhouette(centers, stroke.radii)}'/>\n")
  }

  @shapes.push("<g fill='{color}'>\n{paths}</g>\n")
}

// Goes up the left side of a stroke, around its tip, down its right side, and around its start.
fn silhouette(centers: [Point], radii: [F64]) -> Text {
  last = centers.size - 1
  var left = List<Text>(), right = List<Text>()
  for at, center in centers {
    along = centers[min(at + 1, last)] - centers[max(at - 1, 0)]

    // A bare root has no direction, and any will do to draw it as a disc.
    across = (point(-along.y, along.x).normalize() else point(1.0, 0.0)) * radii[at]
    left.push(pair(center + across))
    right.push(pair(center - across))
  }

  // An arc whose radius is too small is scaled up to a half circle.
  cap = "A0.01,0.01 0 0 1"
  right.reverse()
  "M{left.join(" L")} {cap} {right.join(" L")} {cap} {left[0]} Z"
}

pub fn Picture.svg(self) -> Text {
  page: Html = "<svg xmlns='http://www.w3.org/2000/svg' viewBox='0 0 800 800'>\n{@shapes}</svg>"
  page.text()
}

fn pair(position: Point) -> Text { "{x(position)},{y(position)}" }

fn x(position: Point) -> Text { (400.0 + position.x).to_fixed(2) }

fn y(position: Point) -> Text { (800.0 - position.y).to_fixed(2) }
