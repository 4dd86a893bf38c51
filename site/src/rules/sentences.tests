import ./transcript

// The sentences of some lines, which are all given one time, with a bar between each two.
fn parted(lines: Str, abbreviations: [Text] = ["Dr", "Prof."], is_followed: Bool = true) -> Text {
  heard = marked(transcript.read("0 --> 1\n{lines}"), abbreviations, is_followed)
  List
    .filled_by(heard.size, i => {
      "{if i > 0 and is_break(heard, i) { "| " } else { "" }}{heard[i].text}"
    })
    .join(" ")
}

test "each ending mark ends a sentence, among any other closing marks" {
  mark = each(".", "?", "!", "。", "？", "！", "।", "۔", "؟")
  (before, after) = each(("", ""), ("", "”)"), ("'", ","), (" ", " —"), ("", " -"), ("」", "--"))
  expect parted("at seven{before}{mark}{after} oaks") == "at seven{before}{mark}{after} | oaks"
}

test "no other mark does, and nor does one that opens a word or is inside it" {
  for word in [
    "a,", "a;", "a:", "a—", "a”", "a、", "a，", "a،", "a：", "a--", "a -", "¿a", ".5", "4.5",
    "a.—b",
  ] {
    expect parted("at {word} oaks") == "at {word} oaks"
  }
}

test "an ellipsis doesn't end a sentence, but a mark beside it does" {
  for marks in ["…", "..", "...", "....", " ...", ". . .", " . . .", "...”"] {
    expect parted("seven{marks} oaks") == "seven{marks} oaks"
  }

  for marks in ["...?", "!…", ". ...", "...”.", "…."] {
    expect parted("seven{marks} oaks") == "seven{marks} | oaks"
  }
}

test "a stop that touches initials or a listed word doesn't end a sentence" {
  for word in ["J.", "U.S.", "a.m.", "É.", "E\u{301}.", "(DR.),", "prof.", "chief—Dr.", "Dr..."] {
    expect parted("{word} oaks") == "{word} oaks"
  }

  for word in ["Mr.", "5.", "Ph.D.", "bbc.co.", "네.", "Dr .", "Dr).", "U.S.).", "Dr.?", "J!"] {
    expect parted("{word} oaks") == "{word} | oaks"
  }

  expect parted("Ph.D. Dr. oaks", abbreviations: ["ph.d"]) == "Ph.D. Dr. | oaks"
}

test "a speaker's dash begins a sentence, and a dash that goes with the word before doesn't" {
  dash = each("-", "--", "- “", "“-", "\u{2212}")
  expect parted("at seven\n{dash} oaks") == "at seven | {dash} oaks"
  expect parted("at seven - oaks\n-5\n— fell\n( down") == "at seven - oaks -5 — fell ( down"
}

test "a transcript whose sentences aren't followed is all one" {
  expect parted("At seven.\n- Oaks? Yes", is_followed: false) == "At seven. - Oaks? Yes"
}

// So the captioner, which gets a word at a time, learns nothing early from its marks.
test "no later word changes how a word is marked" (texts: List<Text>, is_followed: Bool) {
  heard = texts.map(text => Word { text, at: 0 })
  whole = marked(heard, ["a"], is_followed)
  for size in 1..=heard.size {
    expect marked(heard[..size], ["a"], is_followed)[..size - 1] == whole[..size - 1]
  }
}
