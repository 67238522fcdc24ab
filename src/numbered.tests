expect parse("007\ta\tb\r") == Numbered { number: 7, payload: "a\tb\r" }
expect parse("999999999999999\t") == Numbered { number: 999_999_999_999_999, payload: "" }
expect parse("0000000000000000000000000000000000000001\ta") == Numbered { number: 1, payload: "a" }

expect parse(each("", "4", "4 a", "\ta", "0\ta", "000\ta", "1000000000000000\ta")) is none

expect parse(each("+1\t", "-1\t", " 1\t", "1 \t", "1_0\t", "1.0\t", "1e3\t", "1-2\t", "١\t"))
  is none

expect parse("18446744073709551617\ta") is none  // It would wrap around to 1.

test "only the first line with a new number gets an id, in the order of arrival" {
  texts: List<Text> = ["9\ta", "2\tb", "x", "09\tc", "1\td"]
  known = IdSet.of([Span { first: 2, last: 3 }])
  sifted = sift(texts.map(text => parse(text)), known, 10)
  expect sifted.answers == [:stored(11), :repeat, :refused, :repeat, :stored(12)]
  expect sifted.fresh
    == [Numbered { number: 9, payload: "a" }, Numbered { number: 1, payload: "d" }]
}
