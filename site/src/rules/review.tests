import ./helpers { timed }

const clauses = [
  Clause { id: 7, heard: "ton bridge", replacement: "Tonbridge" },
  Clause { id: 8, heard: "ton bridge wells", replacement: "Tunbridge Wells" },
]

fn bulletin() -> Recording {
  heard =
    timed("A@0 ton@100 bridge@300 near@400 ton@1000 bridge@1100 wells@1700 is@1800 clothed.@1900")
  Recording("News", heard, "A ton bridge — near Tunbridge Wells — is closed.", true)
}

fn listed(review: Review) -> List<Text> {
  review.findings
    .filter(it => it.verdict != :right)
    .map(
      it => "{it.at} {it.verdict.name}: {it.heard} / {it.shown} / {it.expected} / {it.clause_ids}"
    )
}

test "a review reports the fixes, the new mistakes and the delay" {
  review = Review(bulletin(), clauses, 700)
  expect listed(review) == [
    "100 broken: ton bridge / Tonbridge / ton bridge / [7]",
    "1000 fixed: ton bridge wells / Tunbridge Wells / Tunbridge Wells / [8]",
    "1900 missed: clothed. / clothed. / closed. / []",
  ]

  expect review.tally == Tally { fixed: 1, broken: 1, left: 1 }
  expect review.delay == Delay { held: 4, total: 300 + 100 + 700 + 600, longest: 700 }
  expect review.accuracy(bulletin()) == some((50.0, 62.5))
}

test "a clause is called late only where it would have matched" {
  late = Review(bulletin(), clauses, 250).findings.filter(it => it.late_clause_id is not none)
  expect late.map(it => (it.at, it.verdict, it.late_clause_id))
    == [(1000, Verdict.misfixed, some(8))]
}

test "capitals count only if the program says so" {
  town = [Clause { id: 1, heard: "deal", replacement: "Deal" }]
  expect Review(Recording("News", timed("deal@0"), "Deal", true), town, 0).tally
    == Tally { fixed: 1 }
  expect Review(Recording("News", timed("deal@0"), "Deal", false), town, 0).tally == Tally {}
}

test "words that were never heard are missed, even at the end" {
  recording = Recording("News", timed("good@0 all@500"), "good evening all tonight", true)
  expect listed(Review(recording, [], 0))
    == ["500 missed:  /  / evening / []", "500 missed:  /  / tonight / []"]
}

test "without a corrected copy, there's only the delay to report" {
  recording = Recording("News", bulletin().heard, " ", true)
  review = Review(recording, clauses, 700)
  expect review.findings.is_empty() and review.accuracy(recording) is none
  expect review.delay.longest == 700
}

test "the tally at each limit is that of a full review" (limits: List<u8>) {
  scaled: List<Millis> = limits.map(limit => Int(limit) * 5)
  expect tallies(bulletin(), clauses, scaled)
    == scaled.map(limit => Review(bulletin(), clauses, limit).tally)
}
