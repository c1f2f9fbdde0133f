import ../fixtures { in_bright_week, in_holy_week, weekend }

test "a mark is for one year, and making the booklet removes every year's" {
  var house = small_house()
  expect house.mark_begun(marked(in_holy_week)) fails NotNeeded {}
  for year in [2027, 2028] { house.mark_begun(marked(in_bright_week, year)) }
  again = marked(in_bright_week, scribe: "Markos")
  house.mark_begun(again)
  expect house.begun == [again, marked(in_bright_week, 2028)]
  house.mark_not_begun(2028, Booklet(in_bright_week))
  expect house.begun == [again]

  house.mark_begun(marked(in_bright_week, 2028))
  house.mark_made(Booklet(in_bright_week))
  house.take_off_shelf(Booklet(in_bright_week))
  expect house.begun.is_empty()
}

test "each of a pair's booklets has its own marks and its own place on the shelf" {
  var house = small_house()
  (plain, special) = (marked(in_bright_week), Mark { ..marked(in_bright_week), days: weekend })
  for mark in [plain, special] { house.mark_begun(mark) }
  expect house.begun == [special, plain]
  house.mark_made(special.booklet())
  expect house.begun == [plain]
  house.mark_made(plain.booklet())
  house.take_off_shelf(special.booklet())
  expect house.made == [Booklet(in_holy_week), plain.booklet()]
}
