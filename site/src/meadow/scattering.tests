test "there's room for eight seeds" {
  expect meadow_with(List.filled(12, 500.0), [], 0).seeds.size == 8
}
