import ./helpers { long_texts, plain_errors, plain_table, recorded, timed, town }
import ./project { Program }

const clauses = [
  Clause { id: 7, heard: "ton bridge", replacement: "Tonbridge" },
  Clause { id: 8, heard: "ton bridge wells", replacement: "Tunbridge Wells" },
]

fn bulletin() -> Recording {
  heard =
    timed("A@0 ton@100 bridge@300 near@400 ton@1000 bridge@1100 wells@1700 is@1800 clothed.@1900")
  Recording("News", heard, "A ton bridge — near Tunbridge Wells — is closed.", true)
}

fn listed(review: Review) -> List<Text> {
  review.findings
    .filter(it => it.verdict != :right)
    .map(
      it => "{it.at} {it.verdict.name}: {it.heard} / {it.shown} / {it.expected} / {it.clause_ids}"
    )
}

test "a review reports the fixes, the new mistakes and the delay" {
  review = Review(bulletin(), clauses, 700)
  expect listed(review) == [
    "100 broken: ton bridge / Tonbridge / ton bridge / [7]",
    "1000 fixed: ton bridge wells / Tunbridge Wells / Tunbridge Wells / [8]",
    "1900 missed: clothed. / clothed. / closed. / []",
  ]

  expect review.tally == Tally { fixed: 1, broken: 1, left: 1 }
  expect review.delay == Delay { held: 4, total: 300 + 100 + 700 + 600, longest: 700 }
  expect review.accuracy(bulletin()) == some((50.0, 62.5))
}

test "a clause is called late only where it would have matched" {
  late = Review(bulletin(), clauses, 250).findings.filter(it => it.late_clause_id is not none)
  expect late.map(it => (it.at, it.verdict, it.late_clause_id))
    == [(1000, Verdict.misfixed, some(8))]
}

test "a late clause is named wherever one of its words was left wrong" {
  recording = Recording("News", timed("ton@0 bridge@900 wells@1800"), "ton bridge Wells", true)
  expect Review(recording, clauses, 0).findings.last()?.late_clause_id == 8
}

test "two clauses that share a finding both have it in their tallies" {
  recording = Recording("News", timed("ton@0 bridge@1 ton@2 bridge@3 wells@4"), "nothing", true)
  review = Review(recording, clauses, 900)
  expect review.tally == Tally { left: 1 } and review.tally_of(each(7, 8)) == review.tally
}

test "capitals count only if the program says so" {
  deal = [Clause { id: 1, heard: "deal", replacement: "Deal" }]
  expect Review(Recording("News", timed("deal@0"), "Deal", true), deal, 0).tally
    == Tally { fixed: 1 }
  expect Review(Recording("News", timed("deal@0"), "Deal", false), deal, 0).tally == Tally {}
}

test "words that were never heard are missed, even at the end" {
  recording = Recording("News", timed("good@0 all@500"), "good evening all tonight", true)
  expect listed(Review(recording, [], 0))
    == ["500 missed:  /  / evening / []", "500 missed:  /  / tonight / []"]
}

test "without a corrected copy, there's only the delay to report" {
  recording = Recording("News", bulletin().heard, " ", true)
  review = Review(recording, clauses, 700)
  expect review.findings.is_empty() and review.accuracy(recording) is none
  expect review.delay.longest == 700
}

test "the tally at each limit is that of a full review" (limits: List<u8>) {
  scaled: List<Millis> = limits.map(limit => Int(limit) * 5)
  expect tallies(bulletin(), clauses, scaled)
    == scaled.map(limit => Review(bulletin(), clauses, limit).tally)
}

const towns = [town, Clause { id: 2, heard: "made stone", replacement: "Maidstone" }]

fn accuracies(recording: Recording) -> Text {
  (heard, shown) = Review(recording, towns, 900).accuracy(recording) else panic("it has a copy")
  "{heard.to_fixed(1)} as heard, {shown.to_fixed(1)} as shown"
}

test "a clause is late only if it would have matched within its sentence" {
  excepted = [Clause { ..town, never_after: ["dug"], never_before: ["fell"] }]
  (lines, is_late) = each(
    ("0 seven\n3 oaks", true),
    ("0 seven\n3 - oaks", false),
    ("0 seven\n3 oaks fell", false),
    ("0 we dug. seven\n3 oaks. fell", true),
    ("0 seven oaks\n3 - fell", true),
  )

  findings = Review(recorded(lines, "Sevenoaks"), excepted, 900).findings
  expect findings.any(it => it.late_clause_id == 1) == is_late
}

test "word accuracy counts the fewest changes that make the copy" {
  (lines, corrected, expected) = each(
    ("0 says the the repairs", "says that the repairs", "75.0 as heard, 75.0 as shown"),
    ("0 says that the the repairs", "says that the repairs", "75.0 as heard, 75.0 as shown"),
    ("0 roads in an to the coast", "roads to and from the coast", "50.0 as heard, 50.0 as shown"),
    (
      "0 Schools in made stone seven oaks and open on Monday",
      "Schools in Maidstone and Sevenoaks will open on Monday",
      "44.4 as heard, 77.8 as shown",
    ),
    (
      "0 the wind felled seven oaks the the park",
      "the wind felled seven oaks in the park",
      "87.5 as heard, 62.5 as shown",
    ),
    ("0 far too many words", "few", "0.0 as heard, 0.0 as shown"),
  )

  expect accuracies(recorded(lines, corrected)) == expected
}

test "word accuracy ignores punctuation, and capitals unless they count" {
  (lines, corrected) = ("0 SAYS THE THE REPAIRS", "says that the repairs")
  expect accuracies(recorded(lines, corrected, counts_capitals: false))
    == "75.0 as heard, 75.0 as shown"
  expect accuracies(recorded(lines, corrected)) == "0.0 as heard, 0.0 as shown"
  expect accuracies(recorded("0 says, the — the repairs", "says that “the repairs” …"))
    == "75.0 as heard, 75.0 as shown"
}

fn findings_in(lines: Str, corrected: Str) -> List<Text> {
  listed(Review(recorded(lines, corrected), towns, 900))
}

test "a misheard word is one finding, even if the copy has that word nearby" {
  expect findings_in("0 says the the repairs", "says that the repairs")
    == ["350 missed: the / the / that / []"]
  expect findings_in("0 roads in an to the coast", "roads to and from the coast")
    == ["350 missed: in an to / in an to / to and from / []"]
  expect findings_in("0 says that the the repairs", "says that the repairs")
    == ["1050 missed: the / the /  / []"]

  shouted = recorded("0 SAYS THE THE REPAIRS", "says that the repairs", counts_capitals: false)
  expect Review(shouted, towns, 900).tally == Tally { left: 1 }
}

test "a new mistake and the misheard word beside it are a finding each" {
  expect findings_in(
    "0 the wind felled seven oaks the the park",
    "the wind felled seven oaks in the park",
  )
    == [
      "1050 broken: seven oaks / Sevenoaks / seven oaks / [1]",
      "1750 missed: the / the / in / []",
    ]
}

test "a right replacement isn't blamed for the wrong words around it" {
  expect findings_in(
    "0 Schools in made stone seven oaks and open on Monday",
    "Schools in Maidstone and Sevenoaks will open on Monday",
  )
    == [
      "700 fixed: made stone / Maidstone / Maidstone / [2]",
      "1400 missed:  /  / and / []",
      "1400 fixed: seven oaks / Sevenoaks / Sevenoaks / [1]",
      "2100 missed: and / and / will / []",
    ]
}

test "a capital that a removal leaves is that clause's fix or mistake, even among wrong words" {
  (corrected, expected) = each(
    ("The road is", ["0 fixed: Um, /  /  / [5]", "350 fixed: the / The / The / [5]"]),
    ("the road is", ["0 fixed: Um, /  /  / [5]", "350 broken: the / The / the / [5]"]),
    (
      "the toad is",
      [
        "0 fixed: Um, /  /  / [5]",
        "350 broken: the / The / the / [5]",
        "700 missed: road / road / toad / []",
      ],
    ),
    ("A road is", ["0 fixed: Um, /  /  / [5]", "350 misfixed: the / The / A / []"]),
  )

  filler = [Clause { id: 5, heard: "um" }]
  expect listed(Review(recorded("0 Um, the road is", corrected), filler, 900)).join("; ")
    == expected.join("; ")
}

test "where capitals don't count, gaining one is no finding" {
  recording = recorded("0 Um, the road", "the road", counts_capitals: false)
  expect Review(recording, [Clause { id: 5, heard: "um" }], 900).tally == Tally { fixed: 1 }
}

table Spoken  | text: Str {
  filler      | "Um,"
  last_filler | "um."
  word        | "oak"
  last_word   | "elm."
  name        | "Oak"
}

test "where removals leave capitals, each fix and new mistake has its clause, and none is made up" (
  speech: List<Spoken>,
  other: List<Spoken>,
) {
  (heard, filler) = (speech.map(it => it.text).join(" "), [Clause { id: 5, heard: "um" }])
  review = Review(recorded("0 {heard}", other.map(it => it.text).join(" ")), filler, 900)
  for found in review.findings {
    if found.verdict is :fixed | :broken { expect found.clause_ids.has(5) }
    if found.removal_from is some(from) {
      expect from == found.from - 1 and words.phrase(found.heard) == words.phrase(found.shown)
    }
  }

  as_shown = Review(recorded("0 {heard}", caption_text(review.captions.shown)), filler, 900).tally
  as_heard = Review(recorded("0 {heard}", heard), filler, 900).tally
  expect as_shown.broken + as_shown.left == 0 and as_heard.fixed + as_heard.left == 0
}

// With so few words, there are many ways to line two texts up.
type Letter = a | b | c | d

fn spelled(letters: [Letter]) -> Text { letters.map(letter => letter.name).join(" ") }

// How many changes the findings ask for, if each of their words is taken to be wrong.
fn changes_asked(review: Review) -> Int {
  review.findings
    .filter(it => it.verdict != :right)
    .sum(it => max(words.phrase(it.shown).size, words.phrase(it.expected).size))
}

fn expect_fewest_changes(heard: Str, corrected: Str) {
  review = Review(recorded("0 {heard} end", "{corrected} end"), towns, 900)
  expect changes_asked(review) == plain_errors(words.phrase(heard), words.phrase(corrected))
  for i in 1..review.findings.size {
    expect review.findings[i - 1].verdict == :right or review.findings[i].verdict == :right
  }
}

test "where no clause matches, the findings ask for the fewest changes" (
  heard: List<Letter>,
  corrected: List<Letter>,
) {
  expect_fewest_changes(spelled(heard), spelled(corrected))
}

test "so do the findings in a long program" (seed: u32) {
  (heard, corrected) = long_texts(seed)
  expect_fewest_changes(heard.join(" "), corrected.join(" "))
}

// Whether each lining-up with the fewest changes pairs the words `from..to` with a run of the same
// words. One that doesn't must leave one of them unpaired, or add a word between two of them.
fn is_always_paired(captions: [Text], corrected: [Text], from: Size, to: Size) -> Bool {
  before = plain_table(captions, corrected)
  after = plain_table(captions.reversed(), corrected.reversed())
  (height, width) = (captions.size, corrected.size)
  for i in from..to {
    for j in 0..=width {
      left = before[height][width] - before[i][j] - 1
      if after[height - i - 1][width - j] == left { return false }
      if j == width { continue }
      if i > from and after[height - i][width - j - 1] == left { return false }
      if captions[i] != corrected[j] and after[height - i - 1][width - j - 1] == left {
        return false
      }
    }
  }

  true
}

// A clause that replaces one or two words with up to two.
data Swap { heard: (Letter, Letter?), shown: (Letter?, Letter?) }

fn Swap.clause(self, id: Int) -> Clause {
  Clause {
    id,
    heard: spelled([some(@heard.0), @heard.1].filter_map(it => it)),
    replacement: spelled([@shown.0, @shown.1].filter_map(it => it)),
  }
}

test "a replacement that every best lining-up pairs with the copy is never still wrong" (
  heard: List<Letter>,
  corrected: List<Letter>,
  swaps: List<Swap>,
) {
  recording = recorded("0 {spelled(heard)} end", "{spelled(corrected)} end")
  review = Review(recording, List.filled_by(swaps.size, i => swaps[i].clause(i + 1)), 900)
  captions = review.captions.shown.flat_map(release => words.phrase(release.text))
  var from = 0
  for release in review.captions.shown {
    to = from + words.phrase(release.text).size
    is_replacement = release.contest.winner is not none and from < to
    if is_replacement and is_always_paired(captions, recording.corrected, from, to) {
      expect not review.findings.any(
        it => it.verdict == :misfixed and it.from <= release.from < it.to
      )
    }

    from = to
  }
}

// A word as it's written, and as it's compared with and without capitals. A dash isn't a word.
table Token | text: Str | cased: Str | uncased: Str {
  plain     | "a"       | "a"        | "a"
  capital   | "A"       | "A"        | "a"
  quoted    | "“B,”"    | "B"        | "b"
  stopped   | "b."      | "b"        | "b"
  other     | "c"       | "c"        | "c"
  dash      | "—"       | ""         | ""
  hyphen    | "-"       | ""         | ""
  signed    | "-c"      | "-c"       | "-c"
}

fn Token.is_word(self) -> Bool { not @cased.is_empty() }

fn written(tokens: [Token]) -> Text { tokens.map(it => it.text).join(" ") }

fn forms(tokens: [Token], counts_capitals: Bool) -> List<Text> {
  tokens.filter(it => it.is_word()).map(it => if counts_capitals { it.cased } else { it.uncased })
}

test "both accuracies are what a plain table gives, whatever the capitals and punctuation" (
  heard: List<Token>,
  corrected: List<Token>,
  replacement: List<Token>,
  counts_capitals: Bool,
) {
  recording = recorded("0 {written(heard)}", written(corrected), counts_capitals)
  review = Review(recording, [Clause { id: 1, heard: "c", replacement: written(replacement) }], 0)
  shown = heard.flat_map(it => if it == :other { replacement } else { [it] })
  wanted = forms(corrected, counts_capitals)
  expected = [heard, shown].map(said => {
    right = max(wanted.size - plain_errors(forms(said, counts_capitals), wanted), 0)
    100.0 * F64(right) / F64(wanted.size)
  })

  expect review.accuracy(recording)
    == if wanted.is_empty() { none } else { some((expected[0], expected[1])) }
}

type Gap = Int where 0 <= it <= 3

// These hold words back, remove them, add to them, and change only a capital.
const habits = [
  Clause { id: 1, heard: "a b", replacement: "c" },
  Clause { id: 2, heard: "a b c", replacement: "" },
  Clause { id: 3, heard: "c", replacement: "A b", never_before: ["c"] },
  Clause { id: 4, heard: "b", replacement: "B", only_after: ["b"] },
]

fn spoken(speech: [(Token, Gap)], corrected: [Token], counts_capitals: Bool) -> Recording {
  var lines = "", second = 0
  for (token, gap) in speech {
    second += gap
    lines.add("{second} {token.text}\n")
  }

  recorded(lines, written(corrected), counts_capitals)
}

test "the findings quote all three texts in full, and each verdict follows from its quotes" (
  speech: List<(Token, Gap)>,
  corrected: List<Token>,
  counts_capitals: Bool,
  limit: Gap,
) {
  wanted = corrected + [Token.other]
  review = Review(spoken(speech, wanted, counts_capitals), habits, limit * 1000)
  (findings, releases) = (review.findings, review.captions.shown)
  expect words.tidy(findings.map(it => it.heard).join(" ")) == written(speech.map(it => it.0))
  for found in findings {
    var typed = ""
    for release in releases.filter(it => found.from <= it.from < found.to) {
      typed.add(release.gained_text())
      for word in release.text.words() { typed.add(" {word}") }
    }

    expect found.shown == typed.trim()
  }

  expect findings.map(it => it.shown).join("").replace(" ", "")
    == releases.map(it => it.text + it.gained_text()).join("").replace(" ", "")
  expect words.tidy(findings.map(it => it.expected).join(" "))
    == written(wanted.filter(it => it.is_word()))
  expect findings.filter(it => it.removal_from is none).flat_map(it => it.clause_ids)
    == releases.filter_map(it => it.contest.winner.map(at => habits[at].id))

  for found in findings {
    texts = [found.heard, found.shown, found.expected].map(it => compared(it, counts_capitals))
    (heard, shown, expected) = (texts[0], texts[1], texts[2])
    expect (found.verdict is :right | :broken) == (heard == expected)
    expect (found.verdict is :right | :fixed) == (shown == expected)
    expect (found.verdict is :right | :missed) == (heard == shown)
    if found.verdict is :fixed | :broken { expect not found.clause_ids.is_empty() }
  }
}

test "the delay and the chart agree with a plain count, at each limit" (
  speech: List<(Token, Gap)>,
  corrected: List<Token>,
) {
  recording = spoken(speech, corrected, true)
  limits: List<Millis> = [0, 1000, 2000, 3000]
  for i, charted in tallies(recording, habits, limits) {
    review = Review(recording, habits, limits[i])
    expect review.tally == charted

    var held = 0, total = 0, longest = 0
    for at, word in recording.heard {
      release = review.captions.shown.first_where(it => at < it.to) else panic("it was shown")
      if release.at > word.at { held += 1 }
      (total, longest) = (total + release.at - word.at, max(longest, release.at - word.at))
    }

    expect review.delay == Delay { held, total, longest } and longest <= limits[i]
  }
}

table Mark | text: Str {
  no_mark  | ""
  dash     | "—"
  hyphen   | "-"
  hyphens  | "-- -,"
  comma    | ","
  opening  | "«"
  several  | "… ) ("
}

// The lines are all timed alike, so that only the marks differ. A hyphen that begins a line is a
// speaker's dash, which is meant to make a difference where sentences are followed.
test "marks that stand alone change no match, no delay and no verdict" (
  speech: List<(Mark, Letter, Mark, Gap)>,
  corrected: List<Letter>,
  limit: Gap,
  follows_sentences: Bool,
) {
  var plain = "", marked = "", second = 0
  for (before, letter, after, gap) in speech {
    second += gap
    plain.add("{second} {letter.name}\n")
    if not (follows_sentences and before.text.has('-')) { marked.add("{second} {before.text}\n") }
    gap_after = if follows_sentences and after.text.has('-') { " " } else { "\n{second} " }
    marked.add("{second} {letter.name}{gap_after}{after.text}\n")
  }

  reports = [plain, marked].map(lines => {
    program = Program { transcript: lines, corrected: spelled(corrected), follows_sentences }
    review = Review(program.recording([]), habits, limit * 1000)
    (review.captions.shown.map(it => (it.contest.winner, it.at)), review.delay, review.tally)
  })

  expect reports[1] == reports[0]
}

table Chatter | text: Str {
  paused      | "a,"
  other       | "b"
  capital     | "B,"
  filler      | "c,"
  last_filler | "c?"
}

const fillers = [
  Clause { id: 1, heard: "c", never_before: ["a a"] },
  Clause { id: 2, heard: "c b a", replacement: "d" },
  Clause { id: 3, heard: "b a" },
]

test "taking commas changes no match, no verdict and no accuracy, and leaves the chart as it was" (
  speech: List<(Chatter, Gap)>,
  corrected: List<Letter>,
  limit: Gap,
) {
  var lines = "", second = 0
  for (word, gap) in speech {
    second += gap
    lines.add("{second} {word.text}\n")
  }

  recording = recorded(lines, spelled(corrected))
  reports = [false, true].map(takes_comma => {
    tried = fillers.map(it => Clause { ..it, takes_comma: takes_comma and it.replacement == "" })
    review = Review(recording, tried, limit * 1000)
    (
      review.captions.shown.map(it => it.contest.winner),
      review.findings.map(it => Finding { ..it, shown: "", took_comma: false }),
      review.accuracy(recording),
      tallies(recording, tried, [0, 1000, 2000, 3000]),
    )
  })

  expect reports[1] == reports[0]
}
