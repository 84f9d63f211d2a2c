test "a stroke's outline is as wide as its radii, with round ends" {
  cap = "A0.01,0.01 0 0 1"
  expect silhouette([point(0.0, 0.0), point(0.0, 10.0)], [2.0, 1.0])
    == "M398.00,800.00 L399.00,790.00 {cap} 401.00,790.00 L402.00,800.00 {cap} 398.00,800.00 Z"
  expect silhouette([point(0.0, 0.0)], [2.0])
    == "M402.00,800.00 {cap} 398.00,800.00 {cap} 402.00,800.00 Z"
}
