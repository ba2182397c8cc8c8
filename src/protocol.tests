test "a time needs its unit" {
  (word, seconds) = each(("0s", 0), ("90s", 90), ("5m", 300), ("2h", 7_200), ("30d", 2_592_000))
  expect parse("ADVANCE {word}") is :advance(parsed) and parsed == seconds
}

test "a value that's out of range is named" {
  (start, word) = each(
    ("ADVANCE", "5"),
    ("ADVANCE", "s"),
    ("ADVANCE", "-1s"),
    ("ADVANCE", "721h"),
    ("ADVANCE", "9223372036854775807d"),
    ("EFFECT a alert b", "601s"),
    ("CONFIRM a", "11m"),
    ("DISABLE a", "0s"),
    ("DISABLE a", "0d"),
    ("DISABLE a", "86401s"),
    ("SMOKE a", "10001"),
    ("DETECTOR a b", "99"),
    ("DETECTOR a b", "1001"),
    ("HISTORY", "9223372036854775808"),
  )
  expect parse("{start} {word}") fails :bad_value(named) and named == word
}

test "no line can crash the parser, or put a control character in the reply" (
  verb: u8,
  rest: [u8],
) {
  _ = parse(concat([verbs[Int(verb) % verbs.size], " ", rest])) catch refusal {
    expect refusal.message().bytes.all(byte => byte is ' '..='~')
    return
  }
}
