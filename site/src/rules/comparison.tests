import ./words

fn compared(pieces: [Piece], corrected: [Text]) -> List<Stretch> {
  compare(pieces, Baseline(pieces.flat_map(it => it.heard), corrected))
}

// Takes pieces such as "in|seven oaks>Sevenoaks", and returns the verdicts on them.
fn verdicts(captions: Str, corrected: Str) -> Text {
  pieces = captions.split('|').list().map(piece => {
    (heard, shown) = piece.cut('>')
    Piece {
      heard: words.phrase(heard),
      shown: words.phrase(shown else heard),
      is_replacement: shown is not none,
    }
  })

  compared(pieces, words.phrase(corrected)).map(stretch => stretch.verdict.name).join(" ")
}

test "each kind of change gets its verdict" {
  expect verdicts("in|seven oaks>Sevenoaks", "in Sevenoaks") == "right fixed"
  expect verdicts("felled|seven oaks>Sevenoaks", "felled seven oaks") == "right broken"
  expect verdicts("in|seven|oaks|now", "in Sevenoaks now") == "right missed right"
  expect verdicts("ton bridge>Tonbridge|wells", "Tunbridge Wells") == "misfixed right"
  expect verdicts("good|all", "good evening all") == "right missed right"
}

test "neighbors don't hide a fix or a new mistake" {
  expect verdicts("a b>ab|c d>cd", "ab cd") == "fixed fixed"
  expect verdicts("seven oaks>Sevenoaks|counsel", "Sevenoaks council") == "fixed missed"
  expect verdicts("seven oaks>Sevenoaks|fail", "seven oaks fell") == "broken missed"
  expect verdicts("x|y|a b>ab|a b>ab|a b>ab", "y a b ab ab y")
    == "missed right broken fixed fixed missed"
  expect verdicts("um>|made|stone|er>", "Maidstone") == "fixed missed fixed"
}

test "a replacement that shares words with what it replaces is judged whole" {
  expect verdicts("seven oaks>seven", "seven oaks") == "broken"
  expect verdicts("tunbridge>Tunbridge Wells", "Tunbridge Wells") == "fixed"
  expect verdicts("the the>the|end", "the end") == "fixed right"
  expect verdicts("had had>had|enough", "had had enough") == "broken right"
}

test "a removal is a fix only if the copy has nothing in its place" {
  expect verdicts("a|um>|b", "a b") == "right fixed right"
  expect verdicts("a|um>|b", "a um b") == "right broken right"
  expect verdicts("a|um>|b", "a mum b") == "right misfixed right"
  expect verdicts("um>|um", "um") == "fixed right"
}

test "a replacement gets no credit for a word that was there anyway" {
  expect verdicts("a>b|b", "b") == "misfixed right"
  expect verdicts("b|a>b", "b") == "right misfixed"
  expect verdicts("a>b|b|b", "b b") == "misfixed right right"
  expect verdicts("x|b|a>b", "p b") == "missed right misfixed"
  expect verdicts("a>b|b|x", "b p") == "misfixed right missed"
}

test "a fix or a new mistake is found even where the fewest changes would write over it" {
  expect verdicts("a b>ab|x|y", "p q ab") == "missed fixed missed"
  expect verdicts("a>b|x|y", "p q a") == "missed broken missed"
  expect verdicts("in|a b>ab|x|y|z", "p q r in ab") == "missed right fixed missed"
}

test "the words beside a replacement follow the fewest changes" {
  expect verdicts("a b>ab|in|an|to", "ab to and from") == "fixed missed"
  expect verdicts("x|y|a>b", "b p b") == "missed fixed"
  expect verdicts("x|y|a>b", "a p a") == "missed broken"
}

test "a right replacement keeps its words, though its neighbor was heard as more of them" {
  expect verdicts("x>a|a b c>d", "a b c") == "fixed misfixed"
  expect verdicts("a b c>d|c>c", "a b c") == "misfixed right"
}

test "a passage that the copy leaves out is one miss, whatever words it has" {
  expect verdicts("a|b|x|a|y|b", "a b") == "right right missed"
  expect verdicts("x|a|y|b|z|a|b", "a b") == "missed right right"
}

test "a long copy with nothing in common is one miss" {
  expect verdicts("a|".repeat(600) + "a", "b ".repeat(600)) == "missed"
}

type Letter = a | b | c

fn names(letters: [Letter]) -> List<Text> { letters.map(letter => "{letter.name}") }

test "the stretches cover both texts, and none is empty" (
  changes: List<(Letter, List<Letter>?)>,
  wanted: List<Letter>,
) {
  pieces = pieces_of(changes)
  var reached = Cut { piece: 0, word: 0 }
  for stretch in compared(pieces, names(wanted)) {
    expect stretch.start == reached and stretch.end != reached
    reached = stretch.end
  }

  expect reached == Cut { piece: pieces.size, word: wanted.size }
}

test "fixes and new mistakes that are planted side by side are all found" (
  planted: List<(Verdict, Bool)>,
) {
  var pieces = List<Piece>(), corrected = List<Text>()
  for i, (kind, is_long) in planted {
    good = words.phrase(if is_long { "very{i} good{i}" } else { "good{i}" })
    (bad, worse) = (words.phrase("quite{i} bad{i}"), words.phrase("worse{i}"))
    corrected.extend(good)
    pieces.push(match kind {
      :right => Piece { heard: good, shown: good, is_replacement: false }
      :fixed => Piece { heard: bad, shown: good, is_replacement: true }
      :broken => Piece { heard: good, shown: bad, is_replacement: true }
      :missed => Piece { heard: bad, shown: bad, is_replacement: false }
      :misfixed => Piece { heard: bad, shown: worse, is_replacement: true }
    })
  }

  found = compared(pieces, corrected)
  for kind in [Verdict.fixed, Verdict.broken] {
    expect found.count(it => it.verdict == kind) == planted.count(it => it.0 == kind)
  }
}

test "words that were all heard right can't have been fixed" {
  expect verdicts("in|sevenoaks>Sevenoaks Weald|weald>Wield", "in Sevenoaks Weald")
    == "right broken broken"
  expect verdicts("bye>bye bye|bye>bye bye", "bye bye") == "broken broken"
  expect verdicts("sevenoaks>Sevenoaks Weald|weald>", "Sevenoaks Weald") == "right"
}

fn pieces_of(changes: [(Letter, List<Letter>?)]) -> List<Piece> {
  changes.map(((heard, shown)) => Piece {
    heard: names([heard]),
    shown: names(shown else [heard]),
    is_replacement: shown is not none,
  })
}

test "perfect hearing has only new mistakes, and perfect captions have none" (
  changes: List<(Letter, List<Letter>?)>,
) {
  pieces = pieces_of(changes)
  (heard, shown) = (pieces.flat_map(it => it.heard), pieces.flat_map(it => it.shown))
  expect compared(pieces, heard).all(it => it.verdict is :right | :broken)
  expect compared(pieces, heard).any(it => it.verdict == :broken) == (shown != heard)
  expect compared(pieces, shown).all(it => it.verdict is :right | :fixed)
}
