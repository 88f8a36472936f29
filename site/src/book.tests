test "a sheet whose thread has been taken comes back with another" {
  var book = Book.of_samples()
  (sheet, at) = book.remove(:madder) else panic("the samples have a madder sheet")
  expect book.remove(:madder) is none
  expect book.insert(Sheet { thread: :madder, name: "New" })
  expect book.insert(sheet, at: at)
  expect book.comparison.sheets.map(it => it.thread) == [:indigo, :plum, :moss, :ochre, :madder]
  expect book.comparison.sheets[1] == Sheet { ..sheet, thread: :plum }
  expect book.free_thread() is none
}
