import ./samples { moles, percent, sheet_of }

test "a component can't be added twice, even in another unit" {
  var sheet = sheet_of([percent(:methane, 90), percent(:ethane, 10)])
  expect sheet.add(moles(:ethane, 1)) fails :duplicate(:ethane, 2)
  expect sheet.lines == [percent(:methane, 90), percent(:ethane, 10)]
}

test "a line can keep its component or take a free one, but not another line's" {
  var sheet = sheet_of([percent(:methane, 90), percent(:ethane, 10)])
  sheet.replace(1, percent(:methane, 80))
  sheet.replace(2, moles(:propane, 3))
  expect sheet.replace(2, percent(:methane, 20)) fails :duplicate(:methane, 1)
  expect sheet.lines == [percent(:methane, 80), moles(:propane, 3)]
}

test "a removed line frees its component" {
  var sheet = sheet_of([percent(:methane, 90), percent(:ethane, 10)])
  expect sheet.remove(1) == percent(:methane, 90)
  sheet.add(percent(:methane, 5))
  expect sheet.lines == [percent(:ethane, 10), percent(:methane, 5)]
}

test "a line that isn't there can't be changed" {
  var sheet = sheet_of([percent(:methane, 100)])
  number = each(Int.min_value(), 0, 2)
  expect sheet.remove(number) fails EditError.no_such_line(number)
  expect sheet.replace(number, percent(:argon, 1)) fails EditError.no_such_line(number)
}
