import system { FakeStdout }

test "the demo prints what it should" {
  var stdout = FakeStdout.new()
  code = with Console = edit stdout { main() }
  expect code == 0
  expect stdout.out.utf8_lossy().lines() == [
    "size:      23",
    `escaped:   2\"\" nails\nin a café`,
    "restored:  true",
    "within 4:  2",
    `within 5:  2\"\"`,
    `within 22: 2\"\" nails\nin a caf`,
    "refused:   the escaped text is malformed at byte 1",
    "refused:   `<0a>` and `\\n` would be escaped to the same text",
  ]
}
