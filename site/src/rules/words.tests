import ./clause { Clause }
import ./helpers { recorded, suggestion, town }
import ./replacements { punctuated }
import ./review { Review, Tally }
import ./sentences
import ./trial { Trial }

test "a key ignores capitals and the punctuation around a word" {
  expect key("“Oaks,”") == "oaks"
  expect key("King’s") == key("king's")
  expect key("CAFE\u{301}") == key("café")
}

test "a key keeps the signs that change a word's meaning" {
  expect phrase("-5 £20 40%. well-known") == ["-5", "£20", "40%", "well-known"]
}

test "a phrase leaves out punctuation that stands alone" {
  expect phrase("  Seven —\n oaks. ") == ["seven", "oaks"]
  expect phrase("…").is_empty()
}

test "each mark of punctuation is ignored around a word, and kept around its replacement" {
  for char in ".,;:!?¿¡…—–\"'“”‘’„«»()[]。、，！？".chars {
    expect key("{char}Oaks{char}") == "oaks"
    expect punctuated("Sevenoaks", "{char}seven,", "(oaks{char}") == "{char}Sevenoaks{char}"
  }
}

test "a clause that's typed as the words were heard has their keys" (texts: List<Text>) {
  heard = unicode.words(texts.join(" "))
  expect phrase(heard.join(" ")) == heard.map(key).filter(it => not it.is_empty())
}

test "a clause that's started from a miss has the keys that it was made from" (text: Text) {
  expect phrase(phrase(text).join(" ")) == phrase(text)
}

test "hyphens that stand apart from a word are its punctuation, and one that touches it isn't" {
  (opening, closing) = (each("", "- ", "-- “", "( - "), each("", " -", ", --", " -, -"))
  word = each("oaks", "-5", "well-", "-.5", "-x-")
  text = "{opening}{word}{closing}"
  expect key(text) == word and phrase(text) == [word]
  expect punctuated("Sevenoaks", text, text) == "{opening}Sevenoaks{closing}"
}

test "two or more hyphens are a long dash, wherever they touch a word" {
  expect phrase("--x-- ---5 --.5 (--x,--) x-,-- a--b a—b a-b")
    == ["x", "5", ".5", "x", "x-", "a—b", "a—b", "a-b"]
  expect sentences.speakers_dash("--no") == "" and sentences.speakers_dash("- --no") == "-"
}

test "a sign is part of its word" {
  for sign in "£$€%‰&#@/\\*+=<>_§°٪％＃＆".chars {
    expect key("{sign}5") == "{sign}5" and key("5{sign}") == "5{sign}"
  }
}

test "a single dot is part of a word only straight before its first digit" {
  expect phrase(".5 (.5) ….5 ..5 ...5 …5 . 5 .five 5.")
    == [".5", ".5", ".5", "5", "5", "5", "5", "five", "5"]
}

test "the dots of other scripts can be a decimal point too" {
  expect phrase("．５ ·5 ．．５ 5．") == ["．５", "·5", "５", "5"]
}

// Marks that can open a figure, and leave it the same figure.
table Lead | text: Str {
  bracket  | "("
  quote    | "“"
  dots     | "..."
  ellipsis | "…"
  dash     | "—"
}

table Figure | text: Str {
  whole      | "5"
  fraction   | ".5"
  small      | ".05"
  mixed      | "0.5"
  negative   | "-.5"
  arabic     | "٥"
  arabic_bit | ".٥"
}

// An ellipsis would run into a figure's point, so there it's written apart.
fn led(marks: [Lead], figure: Figure) -> Text {
  lead = marks.map(it => it.text).join("")
  gap = if lead.ends_with(".") and figure.text.starts_with(".") { " " } else { "" }
  "{lead}{gap}{figure.text}"
}

test "whatever marks are around two figures, they count as the same only if they are" (
  said: Figure,
  meant: Figure,
  heard_lead: List<Lead>,
  copy_lead: List<Lead>,
) {
  (heard, corrected) = ("{led(heard_lead, said)}, up", "{led(copy_lead, meant)} up.")
  recording = recorded("0 {heard}", corrected)
  is_same = said == meant
  expect Review(recording, [], 900).tally.left == (if is_same { 0 } else { 1 })
  expect Trial(Clause { heard: meant.text }, [], [recording], 900).uses
    == (if is_same { 1 } else { 0 })

  // An exception tells them apart too, where a dash has joined them to another word.
  excepted = Clause { ..town, never_after: [meant.text], never_before: [meant.text] }
  for joined in ["up—{said.text} seven oaks", "seven oaks {said.text}—up"] {
    expect Trial(excepted, [], [recorded("0 {joined}", "")], 3000).uses
      == (if is_same { 0 } else { 1 })
  }

  // The clause that's offered shows the copy's figure.
  if is_same { return }
  suggested = suggestion(recording)
  report = Review(recording, [suggested], 900)
  expect report.tally == Tally { fixed: 1 }
  expect report.captions.shown[0].text.replace(" ", "")
    == "{heard_lead.map(it => it.text).join("")}{meant.text},"
}
