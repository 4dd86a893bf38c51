import ./helpers { pattern, timed }

fn captions(patterns: [Pattern], limit: Millis, transcript: Str) -> Text {
  replay(patterns, limit, timed(transcript)).shown.map(it => "{it.text}@{it.at}").join(" ")
}

const towns = [pattern("ton bridge", "Tonbridge"), pattern("ton bridge wells", "Tunbridge Wells")]

test "a word that starts no match isn't held" {
  expect captions(towns, 900, "good@0 evening@300") == "good@0 evening@300"
  expect captions(towns, 900, "") == ""
}

test "the longest completed match wins" {
  expect captions(towns, 900, "ton@0 bridge@300 wells,@600 and@900")
    == "Tunbridge Wells,@600 and@900"
  expect captions(towns, 900, "ton@0 bridge@300 is@600 wet@900") == "Tonbridge@600 is@600 wet@900"
}

test "at the limit, the longest match so far is shown" {
  expect captions(towns, 599, "ton@0 bridge@300 wells@600") == "Tonbridge@599 wells@600"
  expect captions(towns, 600, "ton@0 bridge@300 wells@600") == "Tunbridge Wells@600"
  expect captions(towns, 0, "ton@0 bridge@300 wells@600") == "ton@0 bridge@300 wells@600"
}

test "a word behind one that's released has a limit of its own" {
  patterns = [pattern("a b c", "X"), pattern("b d", "Y")]
  expect captions(patterns, 500, "a@0 b@400 d@850") == "a@500 Y@850"
  expect captions(patterns, 500, "a@0 b@400 d@5000") == "a@500 b@900 d@5000"
}

test "a replacement is neither matched again nor used as context" {
  patterns = [pattern("a", "b"), pattern("b", "a a"), pattern("c", "X", only_after: ["b"])]
  expect captions(patterns, 500, "a@0 c@1 b@2 c@3") == "b@0 c@1 a a@2 X@3"
}

test "a match isn't complete if the limit comes before the word that could forbid it" {
  town = [pattern("seven oaks", "Sevenoaks", never_before: ["fell"])]
  expect captions(town, 500, "seven@0 oaks@300 is@600") == "seven@500 oaks@500 is@600"
  expect captions(town, 500, "seven@0 oaks@300") == "Sevenoaks@300"
}

// The model below ticks through every millisecond. It doesn't reason about what's still possible,
// but tries each way in which the transcript could go on.
type Letter = a | b
type Gap = Int where 0 <= it <= 4
type Side = free | only(Letter) | except(Letter)
data Rule { first: Letter, second: Letter?, before: Side, after: Side }

fn Rule.heard(self) -> List<Text> {
  if @second is some(second) { [@first.name, second.name] } else { [@first.name] }
}

fn Side.allows(self, neighbor: Text?) -> Bool {
  match self {
    :free => true
    :only(letter) => neighbor == letter.name
    :except(letter) => neighbor != letter.name
  }
}

fn Side.neighbors(self) -> matching.Neighbors {
  match self {
    :free => matching.Neighbors {}
    :only(letter) => matching.Neighbors { required: [[letter.name]] }
    :except(letter) => matching.Neighbors { forbidden: [[letter.name]] }
  }
}

fn Rule.applies(self, said: [Text], at: Int) -> Bool {
  end = at + @heard().size
  end <= said.size
    and said[at..end] == @heard()
    and @before.allows(said.get(at - 1))
    and @after.allows(said.get(end))
}

const endings = ["", "a", "b", "a a", "a b", "b a", "b b"]

// Returns the best rule that's certain, and whether a better one might still apply.
fn judge(rules: [Rule], said: List<Text>, at: Int, has_ended: Bool) -> (Int?, Bool) {
  futures = endings.map(ending => said + words.phrase(if has_ended { "" } else { ending }))
  var is_open = false
  for i in List.filled_by(rules.size, n => Int(n)).sorted_by(n => -rules[n].heard().size) {
    if futures.all(future => rules[i].applies(future, at)) { return (i, is_open) }
    if futures.any(future => rules[i].applies(future, at)) { is_open = true }
  }

  (none, is_open)
}

fn model(rules: [Rule], limit: Int, transcript: [Word]) -> List<Text> {
  var shown = List<Text>(), next = 0, now = 0
  while next < transcript.size {
    said = transcript.filter(word => word.at <= now).map(word => word.text)
    (winner, is_open) = judge(rules, said, next, said.size == transcript.size)
    if next == said.size or (is_open and now < transcript[next].at + limit) {
      now += 1
    } else if winner is some(i) {
      shown.push("a b {i}@{now}")
      next += rules[i].heard().size
    } else {
      shown.push("{said[next]}@{now}")
      next += 1
    }
  }

  shown
}

test "shows the same words at the same times as a slow model" (
  rules: List<Rule>,
  limit: Gap,
  speech: List<(Letter, Gap)>,
) {
  var transcript = List<Word>(), now = 0
  for (letter, gap) in speech {
    now += gap
    transcript.push(Word { text: letter.name, at: now })
  }

  patterns = List.filled_by(rules.size, i => Pattern {
    clause_id: i,
    heard: rules[i].heard(),
    replacement: "a b {i}",
    preceding: rules[i].before.neighbors(),
    following: rules[i].after.neighbors(),
  })

  shown = replay(patterns, limit, transcript).shown.map(it => "{it.text}@{it.at}")
  expect shown == model(rules, limit, transcript)
}
