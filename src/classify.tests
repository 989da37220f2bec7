import ./helpers { blocks_of, judged, long }

test "a directive keeps its own line" {
  directive = each(
    "eslint-disable-next-line {long}",
    "go:generate {long}",
    "@section {long}",
    "[1]: https://a.example",
  )
  expect judged([long, directive, long]) == [(:sentences, 1), (:directive, 1), (:sentences, 1)]
}
