test "a refusal has a sentence for the log" {
  expect describe(:no_cage) == "the chute has no cage" and "{Refusal.no_cage}" == describe(:no_cage)
}
