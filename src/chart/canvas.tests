test "text wraps between words, and inside one only if it has to" {
  expect Font.body.wrap("one one one", Font.body.width_of("one one")) == ["one one", "one"]
  expect Font.body.wrap("a aaaaa", Font.body.width_of("aaa")) == ["a", "aaa", "aa"]
  expect Font.body.wrap("e\u{301}e", 0.0) == ["e\u{301}", "e"]
}

test "wrapping loses nothing but spaces" (text: Text, width: u8) {
  expect Font.note.wrap(text, F64(width)).join("").replace(" ", "") == text.words().list().join("")
}

test "a name can't break the picture" {
  var canvas = Canvas()
  canvas.text(1.0, 2.5, "<b>&\u{1}", :body)
  expect canvas.svg("Title", 10.0, 10.0).contains(">&lt;b&gt;&amp;\u{fffd}</text>")
}

test "a name in Cyrillic capitals is given the room that it takes in Arial" {
  name = "МЕЖДУНАРОДНОЕ СТРАХОВОЕ ОБЩЕСТВО"
  expect Font.body.width_of(name) >= 286.1
  expect Font.strong.width_of(name) >= 291.4
}
