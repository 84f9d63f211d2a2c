// An SVG picture that shows x from -400 to 400, and y from 0 at the bottom to 800. It ignores z.

import branches { Node, Point }
import markup

pub type Picture { shapes: List<Html> }

pub fn Picture.new() -> Picture { Picture { shapes: [] } }

pub fn Picture.disc(edit self, center: Point, radius: F64, color: Str) {
  @shapes.push(
    "<circle cx='{x(center)}' cy='{y(center)}' r='{radius.to_fixed(1)}' fill='{color}'/>\n"
  )
}

pub fn Picture.polygon(edit self, corners: [Point], color: Str) {
  points = corners.map(corner => "{x(corner)},{y(corner)}").join(" ")
  @shapes.push("<polygon points='{points}' fill='{color}'/>\n")
}

// Draws a segment from each node's parent to the node, as thick as the node.
pub fn Picture.branches(edit self, nodes: [Node], color: Str) {
  var lines = List<Html>()
  for node in nodes {
    from = nodes[node.parent else continue].position
    to = node.position
    width = (2.0 * node.radius).to_fixed(2)
    lines.push(
      "<line x1='{x(from)}' y1='{y(from)}' x2='{x(to)}' y2='{y(to)}' stroke-width='{width}'/>\n"
    )
  }

  @shapes.push("<g stroke='{color}' stroke-linecap='round'>\n{lines}</g>\n")
}

pub fn Picture.svg(self) -> Text {
  page: Html = "<svg xmlns='http://www.w3.org/2000/svg' viewBox='0 0 800 800'>\n{@shapes}</svg>"
  page.text()
}

fn x(position: Point) -> Text { (400.0 + position.x).to_fixed(1) }

fn y(position: Point) -> Text { (800.0 - position.y).to_fixed(1) }
