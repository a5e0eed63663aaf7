fn reporting(report: Report) -> Request { :execute(Entry { change: :report(report) }) }

test "a report is read whatever its case and spacing" {
  expect parse(each("REPORT ridge-7 340 18.5", " report\tRidge-7  340.0 18.500 "))
    == reporting(Report { path: "ridge-7", spot: 340, height: 18.5 })
}

test "a report can be at either limit" {
  longest: PathName = "a".repeat(64)
  expect parse("REPORT a 0 0") == reporting(Report { path: "a", spot: 0, height: 0 })
  expect parse("REPORT {longest} 1000000 10000")
    == reporting(Report { path: longest, spot: 1_000_000, height: 10_000 })
}

// Reads `word` in each place where a line has a number.
fn expect_read_as(word: Str, number: Height) {
  expect parse("REPORT a {word} {word}")
    == reporting(Report { path: "a", spot: number, height: number })
  expect parse("TALLEST a {word} {word}")
    == :look_up(:tallest("a", Stretch { from: number, to: number }))
  expect parse("CLEARS a {word}") == :look_up(:clears("a", number))
}

test "a number can have a sign, a bare point, extra zeros or an exponent" {
  for word in ["5", "+5", "5.", "005", "5.0000000"] { expect_read_as(word, 5) }
  for word in [".5", "+.5", "0.500", "5e-1"] { expect_read_as(word, 0.5) }
  for word in ["1e2", "1E2", "1e+2", "1e002", ".1e3"] { expect_read_as(word, 100) }
  for word in ["0", "-0", "-0.000", "0e999"] { expect_read_as(word, 0) }
  for word in ["1.5000000", "15e-1", "0.00015e4"] { expect_read_as(word, 1.5) }
  for word in ["0.001", "1e-3"] { expect_read_as(word, 0.001) }
  expect_read_as("010", 10)  // It isn't octal.
}

test "a number is refused if it's written any other way, or isn't whole millimeters" {
  malformed = [".", "+", "++5", "5+", "1.2.3", "e2", "1e", "1e1.5", "1e0002"]
  other_notations = ["1,000", "18,5", "1_000", "0x10", "1/2", "5m", "inf", "nan", "５", "−0"]
  too_fine = ["1.5000001", "0.0005", "1e-4", "1e-999"]
  wrapping = ["18446744073709551.621", "18446744073709551621"]  // 2^64 + 5, in mm and in meters
  for word in [malformed[..], other_notations[..], too_fine[..], wrapping[..]].flat_map(
    words => words
  ) {
    expect parse("REPORT a {word} 1") fails :spot
    expect parse("REPORT a 1 {word}") fails :height
    expect parse("TALLEST a {word} 1000000") fails :spot
    expect parse("TALLEST a 0 {word}") fails :spot
    expect parse("CLEARS a {word}") fails :height
  }
}

test "any request is read as it was written" (report: Report, stretch: Stretch) {
  Report { path, spot, height } = copy report
  expect parse("REPORT {path} {spot} {height}") == reporting(report)
  expect parse("TALLEST {path} {stretch.from} {stretch.to}") == :look_up(:tallest(path, stretch))
  expect parse("CLEARS {path} {height}") == :look_up(:clears(path, height))
}

test "a bad report is told what's wrong with it" {
  expect parse(each("REPORT", "REPORT a 1", "REPORT a 1 2 m")) fails :report_usage
  expect parse("REPORT {each("a/b", "é", "a".repeat(65))} 1 2") fails :path
  expect parse("REPORT a {each("-1", "1000000.001", "0.0001", "1e99", "west")} 2") fails :spot
  expect parse("REPORT a 1 {each("-0.001", "10000.001", "18,5", "18.5m", "nan")}") fails :height
}

test "a bad question is told what's wrong with it" {
  expect parse(each("TALLEST a", "TALLEST a 1", "TALLEST a 1 2 3")) fails :tallest_usage
  expect parse(each("CLEARS a", "CLEARS a 1 2")) fails :clears_usage
  expect parse("TALLEST a 2 1.999") fails :stretch
  expect parse("TALLEST a 0 1000001") fails :spot
  expect parse("CLEARS a -1") fails :height
}

test "any bytes are either read or refused" (rest: List<u8>) {
  _ = parse(concat([each("", "REPORT ", "REPORT a 1 ", "TALLEST a ", "CLEARS "), rest])) catch _ {}
}

test "a height in a reply is written plainly" {
  heights: List<Height> = [0, 0.001, 0.5, 18.25, 100, 10_000]
  expect heights.map(height => format_reply(:looked_up(:tallest(height))))
    == ["HEIGHT 0", "HEIGHT 0.001", "HEIGHT 0.5", "HEIGHT 18.25", "HEIGHT 100", "HEIGHT 10000"]
}

test "a height in a reply reads back exactly" (height: Height) {
  expect format_reply(:looked_up(:tallest(height))).strip_prefix("HEIGHT ") is some(word)
    and parse_height(word) == height
}

// ## Links

test "any question about a link is read as it was written" (path: PathName, link: Link) {
  Link { hop, west, east } = link
  words = "{path} {hop.from} {west} {hop.to} {east} {hop.frequency}"
  expect parse("SIGHT {words}") == :look_up(:sight(path, link))
  expect parse("BLOCKERS {words}") == :look_up(:blockers(path, link))
  expect parse("MAST {path} {hop.from} ? {hop.to} {east} {hop.frequency}")
    == :look_up(:mast(path, Plan { hop, west: none, east }))
  expect parse("MAST {path} {hop.from} {west} {hop.to} ? {hop.frequency}")
    == :look_up(:mast(path, Plan { hop, west, east: none }))
  expect parse("MAST {path} {hop.from} ? {hop.to} ? {hop.frequency}")
    == :look_up(:mast(path, Plan { hop, west: none, east: none }))
}

test "a frequency is spelled like any other number" {
  for word in ["5.8", "+5.8", "5.8000", "58e-1"] { expect parse_frequency(word) == 5.8 }
  expect parse_frequency(".1") == 0.1
  expect parse_frequency("1e2") == 100
}

test "a bad question about a link is told what's wrong with it" {
  expect parse(each("SIGHT", "SIGHT a 0 1 9 1", "SIGHT a 0 1 9 1 5 5")) fails :sight_usage
  expect parse(each("BLOCKERS a 0 1 9 1", "BLOCKERS a 0 1 9 1 5 5")) fails :blockers_usage

  command = each("SIGHT", "BLOCKERS")
  expect parse("{command} ? 0 1 9 1 5") fails :path
  for word in ["?", "-1", "1000000.001", "0.0001"] {
    expect parse("{command} a {word} 1 9 1 5") fails :spot
    expect parse("{command} a 0 1 {word} 1 5") fails :spot
  }

  for word in ["?", "-1", "10000.001", "0.0001"] {
    expect parse("{command} a 0 {word} 9 1 5") fails :height
    expect parse("{command} a 0 1 9 {word} 5") fails :height
  }

  for from in ["9", "9.001"] { expect parse("{command} a {from} 1 9 1 5") fails :hop }
  for word in ["?", "0", "0.099", "100.001", "5800", "5.8001", "-5.8", "5.8GHz"] {
    expect parse("{command} a 0 1 9 1 {word}") fails :frequency
  }
}

test "a bad MAST is told what's wrong with it" {
  expect parse(each("MAST a 0 1 9 1 5", "MAST a 0 ? 9 ?", "MAST a 0 ? 9 ? 5 5")) fails :mast_usage
  expect parse("MAST ? 0 ? 9 1 5") fails :path
  expect parse(each("MAST a ? ? 9 1 5", "MAST a 0 ? ? 1 5")) fails :spot
  expect parse(each("MAST a 0 ? 9 ?? 5", "MAST a 0 10000.001 9 ? 5")) fails :height
  expect parse("MAST a 9 ? 9 ? 5") fails :hop
  expect parse("MAST a 0 ? 9 ? ?") fails :frequency
}

test "a link is only clear if its margin is above zero, and a margin is written plainly" {
  margins: List<Meters> = [10, 0.001, 0, -0.001, -0.5, -10]
  replies = margins.map(margin => {
    format_reply(:looked_up(:sight(Obstacle { spot: 340, height: 18.5, margin })))
  })

  expect replies == [
    "CLEAR 340 18.5 10",
    "CLEAR 340 18.5 0.001",
    "BLOCKED 340 18.5 0",
    "BLOCKED 340 18.5 -0.001",
    "BLOCKED 340 18.5 -0.5",
    "BLOCKED 340 18.5 -10",
  ]
}

// ## Aliases

test "any alias is read as it was written, whatever its case" (alias: Alias) {
  line = "alias {alias.name} {alias.path}"
  expect parse(each(line, line.upper_ascii())) == :execute(Entry { change: :alias(alias) })
}

test "a bad alias is told what's wrong with it" {
  expect parse(each("ALIAS", "ALIAS a", "ALIAS a b c")) fails :alias_usage
  for word in ["a/b", "é", "?", "a".repeat(65)] {
    expect parse("ALIAS {word} a") fails :path
    expect parse("ALIAS a {word}") fails :path
  }
}
