// README.md's tolerances are only premises of the proofs, so no proof would fail if they shrank.
test "the proofs cover the pitches that README.md says they do" {
  expect lanes.all.map(lane => (lowest(lane, :clear), highest(lane, :clear))) == [
    (1095, 1105),
    (1294, 1306),
    (1692, 1708),
    (1891, 1909),
    (2289, 2311),
    (2488, 2512),
    (2886, 2914),
    (3085, 3115),
  ]
}
