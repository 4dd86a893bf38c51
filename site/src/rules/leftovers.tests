import ./captioner { replay }
import ./helpers { pattern, typed_out }
import ./matching { Pattern }
import ./transcript { read }

const habits = [pattern("um", ""), pattern("you know", ""), pattern("counsel", "council")]

// What's shown for some lines, which are all given one time.
fn shown_of(lines: Str, is_followed: Bool = true, takes_comma: Bool = false) -> Text {
  heard = sentences.marked(read("0 --> 0\n{lines}"), ["Dr"], is_followed)
  patterns = habits.map(it => Pattern { ..it, takes_comma: takes_comma and it.replacement == "" })
  typed_out(replay(patterns, 0, heard).shown)
}

test "a sentence's capital goes to its first word shown, and to no other" {
  (heard, expected) = each(
    ("Counsel and Counsel", "Council and council"),
    ("“Um, you know, (the) road", "“(The) road"),
    ("um, Um, the road", "the road"),
    ("Um, 5g masts", "5g masts"),
    ("Um. the road", "the road"),
    ("Um\n- the road", "- the road"),
    ("ask Dr. Um, counsel", "ask Dr. council"),
  )

  expect shown_of(heard) == expected
}

test "a removed speaker's dash goes to the next word shown, unless that has one" {
  (heard, expected) = each(
    ("-- “Um, um, counsel says", "-- “Council says"),
    ("yes\n- Um. Um. no more", "yes - no more"),
    ("- um\n-- no more", "-- no more"),
    ("- um\n- um no", "- no"),
    ("yes - um - no", "yes - no"),
    ("yes\n- um", "yes"),
  )

  expect shown_of(heard) == expected
}

test "where sentences aren't followed, only the first capital is passed on, but every dash is" {
  expect shown_of("Um, yes. Um, no you\n- know well", is_followed: false) == "Yes. no - well"
}

test "a removal leaves its sentence's ending marks, if there's a word to take them" {
  (heard, expected) = each(
    ("it is um um?! So", "it is?! So"),
    ("“ask counsel you know.” So", "“ask council.” So"),
    ("up 40% um ... ?", "up 40%?"),
    ("it is um...\n- So", "it is - So"),
    ("it is\n- um. So", "it is - So"),
    ("it is, um. So", "it is, So"),
    ("it is - um. So", "it is - So"),
    ("it is um. um! So", "it is. So"),
  )

  expect shown_of(heard) == expected
}

test "where sentences aren't followed, only the last word's ending marks are left" {
  expect shown_of("it is um. So um!", is_followed: false) == "it is So!"
}

test "a removal's brackets and quotes go to the nearest word shown, in any sentence" {
  (heard, expected) = each(
    ("“Um. No,” she said", "“No,” she said"),
    ("“No. Um.” So", "“No.” So"),
    ("so (um. Um) yes", "so. Yes"),
    ("so (fine um) um?", "so (fine)?"),
    ("so (“fine um?”)!", "so (“fine?”)!"),
    ("so (you) know fine", "so fine"),
    ("so you (know fine)", "so (fine)"),
    ("so (fine “um) no”", "so (fine) “no”"),
    ("so um( fine )um", "so (fine)"),
    ("so « um non » um.", "so «non »."),
    ("so\n- “Um, no”", "so - “No”"),
    ("um) so (um", "so"),
    ("so (fine um", "so (fine"),
  )

  expect shown_of(heard) == expected
}

test "a removal takes single quotes, and marks that are neither brackets nor quotes" {
  (heard, expected) = each(
    ("'Um, no,' she said", "No,' she said"),
    ("so ‘fine um’ yes", "so ‘fine yes"),
    ("so ‚um‘ yes", "so yes"),
    ("so ¿um: --um-- yes", "so yes"),
  )

  expect shown_of(heard) == expected
}

test "a pair that begins inside a removed word goes with it" {
  heard = sentences.marked(read("0 the word(s) here"), [], true)
  expect typed_out(replay([pattern("word(s)", "")], 0, heard).shown) == "the here"
}

test "other scripts' ending marks are left too, and their comma is taken" {
  expect shown_of("نعم، um؟ है um। 「橋」 um。", takes_comma: true) == "نعم؟ है। 「橋」。"
}

table Said     | heard: Str | shown: Str | capitalized: Str | is_capital: Bool {
  filler       | "um"       | ""         | ""               | false
  first_filler | "Um"       | ""         | ""               | true
  plain        | "road"     | "road"     | "Road"           | false
  name         | "Kent"     | "Kent"     | "Kent"           | true
  misheard     | "Counsel"  | "council"  | "Council"        | true
  brand        | "iPhone"   | "iPhone"   | "iPhone"         | false
}

// A removal leaves the `ending` if its sentence's last word can take that, and else just the
// `quote`.
table Closing | marks: Str | is_end: Bool | ending: Str | quote: Str {
  unclosed    | ""         | false        | ""          | ""
  comma       | ","        | false        | ""          | ""
  ellipsis    | "..."      | false        | ""          | ""
  apostrophe  | "'"        | false        | ""          | ""
  quoted      | "”"        | false        | "”"         | "”"
  stop        | "."        | true         | "."         | ""
  question    | "?”"       | true         | "?”"        | "”"
  aside       | "...)!"    | true         | ")!"        | ")"
}

// This model goes through the heard words once, and keeps what each removal leaves.
test "capitals, dashes, commas and ending marks go where a plain model puts them" (
  speech: List<(Bool, Said, Closing)>,
  is_followed: Bool,
) {
  takes_comma = each(false, true)
  var lines = "", screen = ""
  var is_start = true, owes_capital = false, owes_dash = false, takes_ending = false
  for i, (has_dash, said, closing) in speech {
    lines.add("{if has_dash { "- " } else { "" }}{said.heard}{closing.marks}\n")
    if is_start or (has_dash and is_followed) {
      (owes_capital, takes_ending) = (said.is_capital, false)
    } else if takes_comma
        and said.shown == ""
        and speech[i - 1] is (_, before, :comma)
        and before.shown != "" {
      screen.truncate(screen.size - 1)
      takes_ending = true
    }

    owes_dash = owes_dash or has_dash
    is_start = i == speech.size - 1 or (is_followed and closing.is_end)
    if said.shown == "" {
      if screen != "" {
        screen.add(if is_start and takes_ending { closing.ending } else { closing.quote })
      }

      continue
    }

    if owes_dash { screen.add(" -") }
    screen.add(" {if owes_capital { said.capitalized } else { said.shown }}{closing.marks}")
    (owes_capital, owes_dash, takes_ending) =
      (false, false, closing is :unclosed | :apostrophe | :quoted)
  }

  expect shown_of(lines, is_followed, takes_comma) == screen.trim()
}

table Pair | opening: Str | closing: Str {
  round    | "("          | ")"
  square   | "["          | "]"
  straight | "\""         | "\""
  curled   | "“"          | "”"
  german   | "„"          | "“"
  french   | "«"          | "»"
  danish   | "»"          | "«"
  angled   | "‹"          | "›"
  corner   | "「"         | "」"
  wide     | "（"         | "）"
}

table Spoken | heard: Str | shown: Str {
  filler     | "um"       | ""
  paused     | "um,"      | ""
  habit      | "you know" | ""
  plain      | "road"     | "road"
  ended      | "road."    | "road."
  replaced   | "counsel"  | "council"
}

// Each word opens some pairs, and then closes up to three of those that are open.
test "each word shown is inside just the brackets and quotes that it was heard in" (
  speech: List<(List<Pair>, Spoken, u8)>,
) {
  var heard = "", expected = "", open = List<Pair>(), open_on_screen = 0
  for i, (opened, spoken, count) in speech {
    heard.add(" {opened.map(it => it.opening).join("")}{spoken.heard}")
    open.extend(opened)
    if spoken.shown != "" {
      expected.add(" {open[open_on_screen..].map(it => it.opening).join("")}{spoken.shown}")
      open_on_screen = open.size
    }

    for _ in 0..(if i == speech.size - 1 { open.size } else { Int(count % 4) }) {
      pair = open.pop() else break
      heard.add(pair.closing)
      if open_on_screen > open.size {
        expected.add(pair.closing)
        open_on_screen -= 1
      }
    }
  }

  expect shown_of(heard, is_followed: each(true, false)) == expected.trim()
}
