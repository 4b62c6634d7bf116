test "the mail server has a tenth of the faults or fewer, and none in its collections" {
  outcome = report.compare(64, (edit heap) => serve(edit heap, 64))
  expect outcome.bookmarking.collections == outcome.ordinary.collections
  expect outcome.bookmarking.collection_faults == 0
  expect outcome.bookmarking.faults * 10 < outcome.ordinary.faults
}
