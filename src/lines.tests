import ./samples { Space }

// All that Unicode counts as the end of a line.
table Ending          | text: Str {
  lf                  | "\n"
  cr_lf               | "\r\n"
  cr                  | "\r"
  vertical_tab        | "\u{b}"
  form_feed           | "\u{c}"
  next_line           | "\u{85}"
  line_separator      | "\u{2028}"
  paragraph_separator | "\u{2029}"
}

type Content = blank | comment | row

test "each line that a child sees is read by itself" (written: List<(Space, Content, Ending)>) {
  var text = "", expected = List<Line>()
  for index, (space, content, ending) in written {
    words: List<Text> = match content {
      :blank => []
      :comment => ["#", "roof"]
      :row => ["|", "R#", "{index}"]
    }

    text.add("{space.text}{words.join(space.text)}{ending.text}")
    if content is :row {
      expected.push(Line { number: index + 1, keyword: "|", words: ["R#", "{index}"] })
    }
  }

  expect split(text) == expected
}
