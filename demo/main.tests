test "each subject is drawn with many strokes" {
  set_time_limit(120s)
  svg = draw(each(Subject.all)).svg()
  expect svg.starts_with("<svg ") and svg.ends_with("</svg>") and svg.count("<path ") > 200
  expect svg.count(" L") > 2000
}
