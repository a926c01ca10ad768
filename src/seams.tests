fn csv_seams() -> Seams {
  var code = Code()
  code.spellings['"'] = copy `""`.bytes
  Seams(code)
}

test "a piece runs on to the next seam" {
  expect csv_seams().split(`ab""""cdefg`, 3) == [0, 6, 9, 11]
  expect csv_seams().split("", 3) == [0, 0]
}

test "a stretch with no seam stays in one piece" {
  expect csv_seams().split(`"`.repeat(1000) + "a", 100) == [0, 1000, 1001]
}
