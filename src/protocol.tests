test "commands are words, with any space between them" {
  expect parse(" request  A1\tMY urgent\r")
    == :request(Request { ticket: "A1", language: "my", urgency: :urgent })
  expect parse("accept มาลี ก12") == :accept("มาลี", "ก12")
  expect parse(" \r") is none
}

test "anything else is refused" {
  expect parse(each("hello", "request A1 my", "end A1 now", "in")) fails :unknown_command
  expect parse("request A1 my soon") fails :unknown_urgency
}

test "bytes that could disturb a terminal are refused, and not repeated" {
  expect parse("end \u{1b}[2J") fails :unreadable
  expect parse([0xff]) fails :unreadable
  expect refusal_of("end\t\u{1b}[2J", :unreadable).line() == "refused unreadable end ?[2J"
}
