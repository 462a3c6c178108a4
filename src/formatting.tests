fn style_after(text: Str) -> Style {
  var style = Style.plain()
  style.follow(text)
  style
}

fn reopened(text: Str, following: Str = "x") -> Text { style_after(text).opening(following) }

test "stripping takes the codes and nothing else" {
  expect strip("\u{2}a\u{1d}\u{1f}é\u{1e}\u{11}\u{16}\u{f}c") == "aéc"
  expect strip("\u{3}4a\u{3}04,12b\u{3}c") == "abc"
  expect strip("\u{3}123 \u{3}1,234") == "3 4"
  expect strip("\u{3}4,x \u{3},5 \u{3}4,") == ",x ,5 ,"
  expect strip("\u{4}FF00aa,000000z \u{4}ff00aa,00 \u{4}ff00 \u{4}+12345") == "z ,00 ff00 +12345"
}

test "a new line reopens what's still in effect" {
  expect reopened("plain") == ""
  expect reopened("\u{2}a\u{1d}b\u{2}") == "\u{1d}"
  expect reopened("\u{2}\u{3}4a\u{f}") == ""
  expect reopened("\u{2}\u{3}4,2a\u{3}") == "\u{2}"
  expect reopened("\u{3}4,2a\u{3}7") == "\u{3}07,02"
  expect reopened("\u{4}00FF00") == "\u{4}00ff00"
  expect reopened("\u{3}4,2\u{4}00ff00") == "\u{3}02,02\u{4}00ff00"
}

test "a reopened color doesn't swallow the text" {
  expect reopened("\u{3}4", "5 apples") == "\u{3}04"
  expect reopened("\u{3}4", ",5 apples") == "\u{3}04\u{2}\u{2}"
}

test "an opening restores its style, whatever follows it" (style: Style) {
  following = each("", "x", "7", ",7", ",abcdef", "abcdef")
  line = style.opening(following) + following
  expect style_after(line) == style
  expect strip(line) == following
}

test "the longest opening" {
  everything = "\u{4}111111,222222\u{3}3\u{2}\u{11}\u{16}\u{1d}\u{1e}\u{1f}"
  expect reopened(everything).size == max_opening_size
}
