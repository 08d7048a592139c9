test "a roster may have comments, blank lines, capitals and a byte-order mark" {
  expect parse("\u{feff}# The day shift\nมาลี TH\tEn\r\n\nsaw ksw en  # no Thai\n") == [
    Entry { name: "มาลี", languages: ["th", "en"] },
    Entry { name: "saw", languages: ["ksw", "en"] },
  ]
}

test "a mistake is reported with its line" {
  expect parse("ann th en\n\nbo th") fails :line(3, :too_few_languages)
  expect parse("ann th TH") fails :line(1, :repeated_language)
  expect parse("ann th en\nann th my") fails :line(2, :repeated_name)
  expect parse("ann\u{1b} th en") fails :line(1, :unprintable)
}

test "a roster that could serve nobody is refused" {
  expect parse("") fails :nobody_speaks_thai
  expect parse("ann thai english") fails :nobody_speaks_thai
}
