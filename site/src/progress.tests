test "a number that's drawn gives way to the next one that isn't listed" {
  expect first_unlisted(13, [14]) == 13
  expect first_unlisted(13, [13, 14, 16]) == 15
  expect first_unlisted(99_998, [99_998, 99_999]) == 99_998
}
