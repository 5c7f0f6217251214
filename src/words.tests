fn split(line: Str) -> List<Text> { Words.new(line).words.map(word => copy word.text) }

test "a line is split at spaces and commas, up to its comment" {
  expect split("  reveal\tAS,KH , 2C # the end") == ["reveal", "AS", "KH", "2C"]
  expect split(each("", " ", "# cut \"5")).is_empty()
}

test "a name in quotes is one word" {
  expect split(`a "joker, #2" b`) == ["a", `"joker, #2"`, "b"]
  expect Words.new(each(`a "joker`, `a "`, `a "joker # b`)) fails Mistake {
    message: "a quote isn't closed",
  }
}

test "a name in quotes can't touch a word on either side" {
  (first, second) = each((`"a"`, "b"), ("a", `"b"`), (`"a"`, `"b"`))
  expect split("{first}{each(" ", "\t", ",")}{second}") == [first, second]
  expect split("{first}{second}") fails Mistake { message }
    and message.starts_with("`{first}` touches `{second}`")
}

test "a lost quote is refused as that, though it also makes words touch" {
  expect split(`"red joker "black joker"`) fails Mistake { message: "a quote isn't closed" }
}

test "of a line's slips, a line break comes first, and words that touch come last" {
  expect split("a\"b\" \r {each("\"c", "c#1")}") fails Mistake { message }
    and message.starts_with("there's an unusual line break")
  expect split(`a"b" c#1`) fails Mistake { message } and message.starts_with("the `#` after `c`")
  expect split(`a"b" c"d"`) fails Mistake { message } and message.starts_with("`a` touches")
}

test "keywords may be in either case" {
  var words = Words.new("Turn OVER")
  expect not words.accept("cut") and words.accept("turn")
  words.keyword("over")
  words.end()
  expect words.keyword("top") fails Mistake { message: "expected `top`, but the line ends" }
}

fn number_in(line: Str) -> Size {
  var words = Words.new(line)
  words.number("a count")
}

test "a number is whole, and not negative or too large" {
  expect number_in("052") == 52
  expect number_in("-1") fails Mistake { message: "expected a count, but found `-1`" }
  expect number_in("1.5") fails Mistake { message: "expected a count, but found `1.5`" }
  digits = each("100000000000000000", "99999999999999999999")
  expect number_in(digits) fails Mistake { message } and message == "{digits} is too large a number"
}
