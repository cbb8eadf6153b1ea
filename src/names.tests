test "no letter of any alphabet reads differently in upper, lower or title case" {
  var letters = 0
  for code in 0..0x20000 {
    c = Char.of(u32(code)) else continue
    for other in [unicode.upper_char(c), unicode.lower_char(c), unicode.title_char(c)] {
      if other == c { continue }
      expect as_read("{other}") == as_read("{c}")
      expect as_read(unicode.nfd("{other}")) == as_read("{c}")
      letters += 1
    }
  }

  expect letters > 2000
}
