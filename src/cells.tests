test "a value reads back from its cell" (value: Value) {
  cell = encode(value)
  expect decode(cell) == value
  expect has_kinds(cell, [if value is :int(_) { :int } else { :text }])
}

test "numbers sort as their cells do" (a: i128, b: i128) {
  expect (encode(:int(a)) < encode(:int(b))) == (a < b)
}

test "numbers sort and read back where their cells change size" {
  edge = i128(1) << each(0, 7, 8, 16, 63, 64, 120, 126)
  number = edge * each(-1, 1) + each(-2, -1, 0)
  expect encode(:int(number)) < encode(:int(number + 1))
  expect decode(encode(:int(number))) == :int(number)
}

test "keys sort by their first text, whatever follows it" {
  a = each("", "\u{0}", "\u{1}", "\u{2}", "a", "a\u{0}", "a\u{0}b", "a\u{1}", "ab", "é")
  b = each("", "\u{0}", "\u{1}", "\u{2}", "a", "a\u{0}", "a\u{0}b", "a\u{1}", "ab", "é")
  expect (encode(:text(a)) + encode(:int(9)) < encode(:text(b)) + encode(:int(1))) == (a < b)
  expect plain_text(encode(:text(a))) == a
}

test "a key and a value split into the cells that they were made of" (
  a: Value,
  b: Value,
  c: Value,
) {
  expect split(encode(a) + encode(b), encode(c)).map(decode) == [a, b, c]
}

test "cells of the wrong kind, number or size are noticed" {
  cell = encode(:int(1000))
  expect not has_kinds(cell, [:text])
  expect not has_kinds(cell + cell, [:int])
  expect not has_kinds(cell[..2], [:int])
}

expect parse(:int, "9223372036854775808") is none
expect quoted_text(encode(:text("a\nb"))) == `"a\nb"`
