import ./captioner
import ./helpers { pattern, timed }
import ./project { Program }
import ./sample { kent }

test "a word on a line of its own keeps its time" {
  expect read("0.5 good\n\n[1:02.25]\tevening,\r\n1:00:00 all")
    == timed("good@500 evening,@62250 all@3600000")
  expect read(" \n").is_empty()
}

test "a line's words come at a newsreader's pace, or faster if the next line is near" {
  expect read("0 a b c\n0.6 d e") == timed("a@0 b@200 c@400 d@600 e@950")
  expect read("1 a b\n1 c\n2") == timed("a@1000 b@1000 c@1000")
}

test "an SRT cue's words are spread over it" {
  srt = "\u{feff}1\n00:00:01,000 --> 00:00:04,000\n<i>a b</i>\nc\n\n2\n00:00:05,000 --> 00:00:06,000\n1 <2\n"
  expect read(srt) == timed("a@1000 b@2000 c@3000 1@5000 <2@5500")
}

test "WebVTT's header, notes, settings and tags aren't words" {
  vtt = "WEBVTT\n\nNOTE by hand\n\nintro\n00:01.000 --> 00:02.000 line:0\n<v Ann>B&amp;B open\n"
  expect read(vtt) == timed("B&B@1000 open@1500")
}

test "an escape in a cue is read once, and isn't taken for a tag" {
  expect read("0 --> 3\n&lt;i&gt;&nbsp;&amp;lt; a") == timed("<i>@0 &lt;@1000 a@2000")
}

fn said(text: Str) -> Text { read(text).map(word => word.text).join(" ") }

// Automatic captions are often written this way, with a line that has just a space.
test "a blank line in a cue doesn't lose the words after it" {
  vtt = "WEBVTT\n\n00:00.000 --> 00:02.000\n \ngood<00:00:00.320><c> evening</c>\n\n2 --> 3\nall\n"
  expect read(vtt) == timed("good@0 evening@1000 all@2000")
}

test "a cue whose times are mistyped is shown as text, and isn't skipped" {
  expect said("0 --> 1\na\n\n1 -> 2\nb\n\n2 --> 3\nc") == "a 1 -> 2 b c"
  expect said("0 -> 1\na\n\n1 --> 2\nb") == "0 -> 1 a b"
}

test "a cue's words are told from its codes" {
  expect said("0 --> 3\nunder < 5 or > 30") == "under < 5 or > 30"
  expect said("0 --> 3\n\{\\an8}seven oaks") == "seven oaks"
  expect said("0 --> 3\n&lrm;king&#39;s &quot;caf&eacute;&quot; M&S") == `king's "café" M&S`
}

// What a cue's text can have, and the words that a viewer gets from it.
table Token  | written: Str                     | spoken: Str {
  word       | "oaks"                           | "oaks"
  italic     | "<i>seven</i>"                   | "seven"
  voiced     | "<v Ann Lee>well"                | "well"
  stamped    | "good<00:01.320><c> evening</c>" | "good evening"
  placed     | `{\an8}top`                      | "top"
  escaped    | "&rlm;it&#x27;s"                 | "it's"
  less       | "<5"                             | "<5"
  more       | ">"                              | ">"
  line       | "and\nthen"                      | "and then"
  gap        | "so\n\nnow"                      | "so now"
  spaced_gap | "but\n \nyet"                    | "but yet"
}

// What can stand before a cue's times, and isn't spoken.
table Heading  | written: Str {
  nothing      | ""
  number       | "12\n"
  number_apart | "12\n\n"
  name         | "the intro\n"
  note         | "NOTE by\nhand\n\n"
  style        | "STYLE\n::cue \{ color: red }\n\n"
}

test "a file's words are just those of its cues, however it's laid out" (
  cues: List<(Heading, List<Token>)>,
  is_vtt: Bool,
  is_from_windows: Bool,
) {
  var file = if is_vtt { "WEBVTT by hand\nKind: captions\n\n" } else { "" }
  for i, (heading, tokens) in cues {
    file.add("{heading.written}{i} --> {i + 1}\n{tokens.map(it => it.written).join(" ")}\n\n")
  }

  file.add("{cues.size} --> {cues.size}\nend")
  expected = cues.flat_map(cue => cue.1.map(it => "{it.spoken} ")).join("")
  expect said(if is_from_windows { file.replace("\n", "\r\n") } else { file }) == "{expected}end"
}

test "a fault names its line" {
  expect read("0 a\n\nb c") fails Unreadable { line: 3, fault: :no_time }
  expect read("2 a\n1 b") fails Unreadable { line: 2, fault: :out_of_order }
  expect read("0:02 --> 0:01\na") fails Unreadable { line: 1, fault: :bad_cue }
  expect read_time(each("", "-1", "1:60", "1:2:3:4", "1.5s", "1.2345x", "99999999999999999999"))
    is none
}

test "words come out in order, even from cues that overlap" (cues: List<(u16, u16, u8)>) {
  text = cues.sorted().map(((start, length, count)) => {
    "{start} --> {Int(start) + length}\n{"word ".repeat(count % 5)}\n"
  })

  times = read(text.join("\n")).map(word => word.at)
  expect times == times.sorted() and times.size == cues.sum(cue => Int(cue.2 % 5))
}

test "a cue that lasts as long as a time can say is still spaced evenly" {
  heard = read("0 --> 4294967295:00:00\n{"word ".repeat(1000)}")
  expect heard[999].at == 4_294_967_295 * 3600 * 999
}

test "any text is read or refused" (text: Text) {
  _ = read("0 {text}") catch _ { return }
}

expect clock(64_590) == "1:04.5"
expect clock(3_605_000) == "1:00:05.0"

test "a text loses its times only if it's timed throughout" {
  expect without_times("0:01 good evening\n0:02 all") == "good evening\nall"
  expect without_times("0:01 good evening\nall") == "0:01 good evening\nall"
}

test "prose that happens to begin with a number isn't taken for a transcript" {
  expect not is_clearly_timed(each("1987 was a stormy year", "6:30 is the time", "7 oaks\n8 elms"))
  expect is_clearly_timed(each("0:01 a\n0:02 b", "1 a\n1.5 b", "0:01 --> 0:02\na"))
}

// Each line has some dashes, and then words that each have some after them.
test "hyphens go with the word before them on their line, or else with the next word" (
  lines: List<(Bool, List<Bool>)>,
  is_one_cue: Bool,
) {
  var file = if is_one_cue { "0 --> 9\n" } else { "" }, expected = List<Text>(), leading = ""
  for (starts_with_dash, dashed) in lines + [(false, [false])] {
    if not is_one_cue { file.add("0 ") }
    if starts_with_dash {
      file.add("- -- ")
      leading.add("- -- ")
    }

    for is_dashed in dashed {
      word = if is_dashed { "-5 -" } else { "well-" }
      file.add("{word} ")
      expected.push("{replace(edit leading, "")}{word}")
    }

    file.add("\n")
  }

  expect read(file).map(word => word.text) == expected
}

test "each opening mark that stands alone goes with the next word, and takes its time" {
  mark = each("¿", "¡", "“", "‘", "„", "«", "(", "[", "「", "（", "‹", "‚")
  expect read("0 yes\n4 {mark} no")
    == [Word { text: "yes", at: 0 }, Word { text: "{mark} no", at: 4350 }]
  expect read("0 yes {mark} no")
    == [Word { text: "yes", at: 0 }, Word { text: "{mark} no", at: 700 }]
}

test "each other mark goes with the word before it, even from the next line" {
  for mark in ".,;:!?…—–\"'”’»)]。、，！？।،؟：」）›".chars {
    expect read("0 yes\n4 {mark} no")
      == [Word { text: "yes {mark}", at: 0 }, Word { text: "no", at: 4350 }]
  }
}

test "a copy that's the transcript put right doesn't have its times counted as words" {
  (timed, corrected) = each(
    ("0:00.5 good evening", "0:00.5 Good evening"),
    ("0 good\n2 evening", "0 Good\n2 evening"),
    ("0:01 good\n0:02 evening", "0:01\nGood\n0:02 evening"),
    ("0 good evening", "2 --> 3\nGood\n\n1 --> 2\nevening"),
  )

  expect Program { transcript: timed, corrected }.recording(kent.abbreviations).corrected
    == ["Good", "evening"]
}

type Stamp = whole | decimal | clock | bracketed

fn Stamp.at(self, second: Int) -> Text {
  match self {
    :whole => "{second}"
    :decimal => "{second}.5"
    :clock => "0:{second.zero_pad(2)}"
    :bracketed => "[{second}]"
  }
}

// Each line of the copy keeps its time, and may be followed by one that was added. That's never the
// last, where its number would be a good time.
test "a copy has the same words with the transcript's times as without" (
  stamp: Stamp,
  added: List<Bool>,
) {
  var timed = "", corrected = "", plain = ""
  for second, is_added in added[..min(added.size, 59)] + [false] {
    line = "{second} oaks\n{if is_added { "1987 gales\n" } else { "" }}"
    timed.add("{stamp.at(second)} {second} oats\n")
    corrected.add("{stamp.at(second)} {line}")
    plain.add(line)
  }

  expect Program { transcript: timed, corrected }.recording(kent.abbreviations).corrected
    == unicode.words(plain).map(it => "{it}")
}

// Lines of either kind of transcript, or of a copy. In a random order, many make a complaint.
table Line | text: Str {
  early    | "0 seven oaks"
  late     | "4.5 - good night"
  cue      | "00:01.000 --> 00:02.000"
  number   | "2"
  prose    | "- the rain fell"
  note     | "NOTE by hand"
  blank    | ""
}

test "a transcript, its complaint and its copy are the same however their lines end" (
  heard: List<Line>,
  corrected: List<Line>,
) {
  readings = [("\n", "\n"), ("\r", "\r"), ("\r\n", "\r"), ("\r", "\r\n")].map(endings => {
    timed = heard.map(line => "{line.text}{endings.0}").join("")
    right = corrected.map(line => "{line.text}{endings.1}").join("")
    recording = Program { transcript: timed, corrected: right }.recording(kent.abbreviations)
    (recording.heard, recording.corrected, first_fault(timed))
  })

  for reading in readings { expect reading == readings[0] }
}

test "punctuation that stands alone is dealt with as part of its word" {
  (heard, expected) = each(
    ("seven@0 —@1 oaks@2", "Sevenoaks@2"),
    ("seven@0 oaks@1 —@2 fell@3", "seven@3 oaks —@3 fell@3"),
    ("seven@0 oaks—@1 fell@3", "seven@3 oaks—@3 fell@3"),
    ("in@0 «@1 seven@2 oaks@3 »@4 .@5", "in@0 « Sevenoaks » .@3"),
    ("—@0 in@1 (@2", "— in (@1"),
    ("…@0 ?@1", "… ?@0"),
  )

  town = [pattern("seven oaks", "Sevenoaks", never_before: ["fell"])]
  shown = captioner.replay(town, 500, with_marks_joined(timed(heard))).shown
  expect shown.map(it => "{it.text}@{it.at}").join(" ") == expected
}
