test "the search for a twin reaches as far as its center can be" {
  expect twin_center_tolerance > 1.0 / (1.0 - tempo_tolerance).powi(2) - 1.0
}
