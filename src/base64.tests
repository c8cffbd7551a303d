// Returns each run as it's written, and its text.
fn opened(text: Str) -> List<Text> {
  runs_in(View.of_text(text)).map(run => {
    "{text[run.span.start..run.span.end]} is {run.text.utf8_lossy()}"
  })
}

test "a run has eight characters or more, with all of its padding or none" {
  expect opened("(YXBwOnB3LTE3)") == ["YXBwOnB3LTE3 is app:pw-17"]
  expect opened("cHctMQ== cHctMQ cHctMTc cHct") == ["cHctMQ== is pw-1"]
  expect opened("cHctMTctMQ= cHctMTctMQ===") == ["cHctMTctMQ is pw-17-1", "cHctMTctMQ== is pw-17-1"]
  expect opened("cHctMTctMR") == ["cHctMTctMR is pw-17-1"]
}

test "a run is a longest stretch of one alphabet" {
  expect opened("xYXBwOnB3LTE3 YXBwOnB3LTE3x Pz8/Pz8_Pz8/x").is_empty()
  expect opened("/cb/d2h5Pz8_/x a-d2h5Pz8/-b") == ["d2h5Pz8_ is why???", "d2h5Pz8/ is why???"]
  expect opened("[1 //d2h5Pz8/") == ["d2h5Pz8/ is why???"]
}

test "of two runs that overlap, the longer is opened, or else the first" {
  expect opened("Pz8/YWJjZGVmPz8_YWJj") == ["YWJjZGVmPz8_YWJj is abcdef???abc"]
  expect opened("Pz8/YWJjZGVmPz8_Y") == ["Pz8/YWJjZGVmPz8 is ???abcdef??"]
  expect opened("Pz8/YWJjZGVmPz8_YWI") == ["Pz8/YWJjZGVmPz8 is ???abcdef??"]
}

test "only text is opened" {
  expect opened(codec.base64("a\tb\r\né😀\u{A0}")).size == 1
  expect opened(codec.base64("pw-17{each("\u{0}", "\u{1B}", "\u{7F}", "\u{85}")}")).is_empty()
  expect opened(codec.base64(concat(["pw-17", [u8(0xC3)]]))).is_empty()
}

test "a run is opened under any escapes" {
  spelling = each(`d2h5Pz8\/IQ==`, "d2h5Pz8%2FIQ%3D%3D", `d2h5Pz8%5C/IQ\u00253D=`)
  expect opened("a\\n{spelling}&") == ["{spelling} is why???!"]
  expect opened("see+d2h5Pz8%2FIQ") == ["d2h5Pz8%2FIQ is why???!"]
}

test "a run goes on over a line end only after 64 or 76 of its characters" {
  text = "é, ".repeat(40)
  line_end = each("\n", "\r\n", `\n`)
  wrapped = codec.base64_wrapped(text, each(64, 76), line_end)
  expect opened("a: {wrapped}") == ["{wrapped.trim_suffix(line_end)} is {text}"]
  expect opened(codec.base64_wrapped("abc".repeat(30), each(60, 68), line_end)).size == 2
}

test "a word on the line before a run, or after a full line of it, doesn't hide it" {
  text = "abc".repeat(each(16, 32))
  run = codec.base64_wrapped(text, 64, "\n").trim_end()
  before = each("", "{"0f".repeat(32)}\n")
  expect opened("{before}{run}{each("", "\nHost: db", "\n-----END")}") == ["{run} is {text}"]
}

test "any text is found in its base64" (text: Text, url: Bool, padded: Bool) {
  plain = "<<{text}>>ab".chars.filter(c => not c.is_unsafe_to_print())
  whole = plain.map(char => "{char}").join("")
  run = codec.base64_with(whole, Base64Options { url, padded })
  expect opened("({run})") == ["{run} is {whole}"]
}

test "a run's text may begin with any character that isn't a control" {
  for code in List.filled_by(0x100, low => low)
      + List.filled_by(0x10FF, high => 0x100 * (high + 1)) {
    char = Char.of(u32(code)) else continue
    is_control = (code < 0x20 and char is not ('\t' | '\n' | '\r')) or 0x7F <= code <= 0x9F
    expect opened(codec.base64("{char}abcdef")).any(run => run.ends_with(" is {char}abcdef"))
      != is_control
  }
}
