test "a share is rounded down, for a loss as for a saving" {
  expect Effort { expanded: 1, rival_expanded: 3 }.percent_saved() == 66
  expect Effort { expanded: 4, rival_expanded: 3 }.percent_saved() == -34
}
