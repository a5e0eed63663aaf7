test "a report is read whatever its case and spacing" {
  expect parse(each("REPORT ridge-7 340 18.5", " report\tRidge-7  340.0 18.500 "))
    == :execute(Report { path: "ridge-7", spot: 340, height: 18.5 })
}

test "a report can be at either limit" {
  longest: PathName = "a".repeat(64)
  expect parse("REPORT a 0 0") == :execute(Report { path: "a", spot: 0, height: 0 })
  expect parse("REPORT {longest} 1000000 10000")
    == :execute(Report { path: longest, spot: 1_000_000, height: 10_000 })
}

test "a bad report is told what's wrong with it" {
  expect parse(each("REPORT", "REPORT a 1", "REPORT a 1 2 m")) fails :report_usage
  expect parse("REPORT {each("a/b", "é", "a".repeat(65))} 1 2") fails :path
  expect parse("REPORT a {each("-1", "1000000.001", "0.0001", "1e99", "west")} 2") fails :spot
  expect parse("REPORT a 1 {each("-0.001", "10000.001", "18,5", "18.5m", "nan")}") fails :height
}

test "a bad question is told what's wrong with it" {
  expect parse(each("TALLEST a", "TALLEST a 1", "TALLEST a 1 2 3")) fails :tallest_usage
  expect parse(each("CLEARS a", "CLEARS a 1 2")) fails :clears_usage
  expect parse("TALLEST a 2 1.999") fails :stretch
  expect parse("TALLEST a 0 1000001") fails :spot
  expect parse("CLEARS a -1") fails :height
}

test "any bytes are either read or refused" (rest: List<u8>) {
  _ = parse(concat([each("", "REPORT ", "REPORT a 1 ", "TALLEST a ", "CLEARS "), rest])) catch _ {}
}

test "a height in a reply reads back exactly" (height: Height) {
  expect format_reply(:looked_up(:tallest(height))).strip_prefix("HEIGHT ") is some(word)
    and parse_height(word) == height
}
