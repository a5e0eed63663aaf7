test "a report is read whatever its case and spacing" {
  expect parse(each("REPORT ridge-7 340 18.5", " report\tRidge-7  340.0 18.500 "))
    == :report(Report { path: "ridge-7", spot: 340, height: 18.5 })
}

test "a report can be at either limit" {
  longest: PathName = "a".repeat(64)
  expect parse("REPORT a 0 0") == :report(Report { path: "a", spot: 0, height: 0 })
  expect parse("REPORT {longest} 1000000 10000")
    == :report(Report { path: longest, spot: 1_000_000, height: 10_000 })
}

test "a bad report is told what's wrong with it" {
  expect parse(each("REPORT", "REPORT a 1", "REPORT a 1 2 m")) fails :usage
  expect parse("REPORT {each("a/b", "é", "a".repeat(65))} 1 2") fails :path
  expect parse("REPORT a {each("-1", "1000000.001", "0.0001", "1e99", "west")} 2") fails :spot
  expect parse("REPORT a 1 {each("-0.001", "10000.001", "18,5", "18.5m", "nan")}") fails :height
}

test "any bytes are either read or refused" (start: Bool, rest: List<u8>) {
  _ = parse(concat([if start { "REPORT " } else { "" }, rest])) catch _ {}
}
