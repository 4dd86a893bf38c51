import random { Rng }
import ./clause { Clause }
import ./helpers { captions, pattern }

const towns = [pattern("ton bridge", "Tonbridge"), pattern("ton bridge wells", "Tunbridge Wells")]

test "a word that starts no match isn't held" {
  expect captions(towns, 900, "good@0 evening@300") == "good@0 evening@300"
  expect captions(towns, 900, "") == ""
}

test "the longest completed match wins" {
  expect captions(towns, 900, "ton@0 bridge@300 wells,@600 and@900")
    == "Tunbridge Wells,@600 and@900"
  expect captions(towns, 900, "ton@0 bridge@300 is@600 wet@900") == "Tonbridge@600 is@600 wet@900"
}

test "at the limit, the longest match so far is shown" {
  expect captions(towns, 599, "ton@0 bridge@300 wells@600") == "Tonbridge@599 wells@600"
  expect captions(towns, 600, "ton@0 bridge@300 wells@600") == "Tunbridge Wells@600"
  expect captions(towns, 0, "ton@0 bridge@300 wells@600") == "ton@0 bridge@300 wells@600"
}

test "a word behind one that's released has a limit of its own" {
  patterns = [pattern("a b c", "X"), pattern("b d", "Y")]
  expect captions(patterns, 500, "a@0 b@400 d@850") == "a@500 Y@850"
  expect captions(patterns, 500, "a@0 b@400 d@5000") == "a@500 b@900 d@5000"
}

test "a replacement is neither matched again nor used as context" {
  patterns = [pattern("a", "b"), pattern("b", "a a"), pattern("c", "X", only_after: ["b"])]
  expect captions(patterns, 500, "a@0 c@1 b@2 c@3") == "b@0 c@1 a a@2 X@3"
}

test "a match isn't complete if the limit comes before the word that could forbid it" {
  town = [pattern("seven oaks", "Sevenoaks", never_before: ["fell"])]
  expect captions(town, 500, "seven@0 oaks@300 is@600") == "seven@500 oaks@500 is@600"
  expect captions(town, 500, "seven@0 oaks@300") == "Sevenoaks@300"
}

// The model below ticks through every millisecond. It doesn't reason about what's still possible,
// but tries each way in which the transcript could go on. Its words are single letters, so the
// phrase "a b" is "ab". It tells a sentence's end from the words' own text. A rule that takes a
// comma is a removal.
data Rule {
  heard: Text,
  takes_comma: Bool = false,
  only_at_start: Bool = false,
  only_after: List<Text> = [],
  never_after: List<Text> = [],
  only_before: List<Text> = [],
  never_before: List<Text> = [],
}

fn Rule.applies(self, said: Str, at: Int) -> Bool {
  (before, after) = (said[..at], said[at..].strip_prefix(@heard) else return false)
  (at == 0 or not @only_at_start)
    and (@only_after.is_empty() or @only_after.any(it => before.ends_with(it)))
    and (@only_before.is_empty() or @only_before.any(it => after.starts_with(it)))
    and not @never_after.any(it => before.ends_with(it))
    and not @never_before.any(it => after.starts_with(it))
}

// Each way in which `said` could go on until it has `length` words, or could end sooner.
fn futures(said: Str, length: Int) -> List<Text> {
  if said.size >= length { return [said] }
  futures("{said}a", length) + futures("{said}b", length) + [said]
}

// Returns the best rule that's certain, and the better ones that might still apply.
fn judge(rules: [Rule], said: Str, at: Int, has_ended: Bool) -> (Int?, List<Int>) {
  var open = List<Int>()
  for i in List.filled_by(rules.size, n => Int(n)).sorted_by(n => -rules[n].heard.size) {
    rule = rules[i]
    look_ahead = (rule.only_before + rule.never_before).map(it => it.size).max() else 0
    tried = futures(said, if has_ended { 0 } else { at + rule.heard.size + look_ahead })
    if tried.all(future => rule.applies(future, at)) { return (i, open) }
    if tried.any(future => rule.applies(future, at)) { open.push(i) }
  }

  (none, open)
}

// Whether the comma before `at` goes, for each way in which the words there may be dealt with.
fn comma_outcomes(rules: [Rule], said: Str, at: Int, has_ended: Bool, is_due: Bool) -> List<Bool> {
  (winner, open) = judge(rules, said, at, has_ended)
  var outcomes: List<Bool> = [winner is some(i) and rules[i].takes_comma]
  if is_due { return outcomes }
  for i in open {
    heard = "{said[..at]}{rules[i].heard}"
    (leader, rivals) =
      judge(rules, if heard.size > said.size { heard[..] } else { said }, at, false)
    if leader == i or rivals.has(i) { outcomes.push(rules[i].takes_comma) }
  }

  outcomes
}

fn letter_of(word: Word) -> Str {
  if word.text.has('a') { "a" } else { "b" }
}

fn are_parted(word: Word, next: Word) -> Bool { word.text.has('.') or next.text.has('-') }

fn model(rules: [Rule], limit: Int, transcript: [Word]) -> List<Text> {
  var shown = List<Text>(), next = 0, now = 0, owes_dash = false
  while next < transcript.size {
    arrived = transcript.filter(word => word.at <= now)
    if next == arrived.size {
      now += 1
      continue
    }

    var start = next, end = next + 1
    while start > 0 and not are_parted(arrived[start - 1], arrived[start]) { start -= 1 }
    while end < arrived.size and not are_parted(arrived[end - 1], arrived[end]) { end += 1 }
    has_ended = end < arrived.size or end == transcript.size or arrived[end - 1].text.has('.')
    said = arrived[start..end].map(letter_of).join("")

    (winner, open) = judge(rules, said, next - start, has_ended)
    to = next + (winner.map(i => rules[i].heard.size) else 1)
    is_removal = winner is some(i) and rules[i].takes_comma
    has_comma = transcript[to - 1].text.has(',') and not is_removal
    is_due = to < end and now == transcript[to].at + limit
    outcomes: List<Bool> = if has_comma {
      comma_outcomes(rules, said, to - start, has_ended, is_due)
    } else {
      []
    }

    is_open = not open.is_empty() or (outcomes.has(true) and outcomes.has(false))
    if is_open and now < transcript[next].at + limit {
      now += 1
      continue
    }

    owes_dash = owes_dash or transcript[next].text.has('-')
    if is_removal {
      shown.push("@{now}")
    } else {
      dash = if replace(edit owes_dash, false) { "- " } else { "" }
      own = if winner is some(i) { "a b {i}" } else { "{letter_of(transcript[next])}" }
      stop = if transcript[to - 1].text.has('.') { " ." } else { "" }
      shown.push("{dash}{own}{stop}{if outcomes.has(false) { "," } else { "" }}@{now}")
    }

    next = to
  }

  shown
}

fn spaced(letters: Str) -> Text { letters.replace("a", "a ").replace("b", "b ") }

// The rules go in as a captioner would write them, so that making patterns is compared too.
fn expect_as_in_model(rules: [Rule], limit: Millis, speech: [(Letter, Gap)], marks: [Marks]) {
  var transcript = List<Word>(), now = 0
  for i, (letter, gap) in speech {
    now += gap
    around = marks.get(i) else Marks.unmarked
    transcript.push(Word { text: "{around.dash}{letter.name}{around.stop}", at: now })
  }

  clauses = List.filled_by(rules.size, i => Clause {
    id: rules.size - i,
    heard: spaced(rules[i].heard),
    replacement: if rules[i].takes_comma { "" } else { "a b {i}" },
    takes_comma: rules[i].takes_comma,
    only_at_start: rules[i].only_at_start,
    only_after: rules[i].only_after.map(it => spaced(it)),
    never_after: rules[i].never_after.map(it => spaced(it)),
    only_before: rules[i].only_before.map(it => spaced(it)),
    never_before: rules[i].never_before.map(it => spaced(it)),
  })

  heard = sentences.marked(transcript, [], true)
  shown = replay(clause.patterns_for(clauses, "News"), limit, heard).shown
  expect shown.map(it => "{it.text}@{it.at}") == model(rules, limit, transcript)
}

// The stop stands apart, since one that touched a single letter would make it an initial.
table Marks | dash: Str | stop: Str {
  unmarked  | ""        | ""
  stopped   | ""        | " ."
  dashed    | "- "      | ""
  both      | "- "      | " ."
  comma     | ""        | ","
}

type Letter = a | b
type Gap = Int where 0 <= it <= 4
type Side = free | only(Letter) | except(Letter)
data ShortRule { first: Letter, second: Letter?, before: Side, after: Side, at_start: Bool }

fn Side.required(self) -> List<Text> {
  if self is :only(letter) { [letter.name] } else { [] }
}

fn Side.forbidden(self) -> List<Text> {
  if self is :except(letter) { [letter.name] } else { [] }
}

test "shows the same words at the same times as a slow model" (
  short_rules: List<ShortRule>,
  limit: Gap,
  speech: List<(Letter, Gap)>,
  marks: List<Marks>,
) {
  rules = short_rules.map(it => Rule {
    heard: "{it.first.name}{it.second?.name else ""}",
    only_at_start: it.at_start and it.before is not :only(_),
    only_after: it.before.required(),
    never_after: it.before.forbidden(),
    only_before: it.after.required(),
    never_before: it.after.forbidden(),
  })

  expect_as_in_model(rules, limit, speech, [])
  expect_as_in_model(rules, limit, speech, marks)
}

fn any_phrase(edit rng: Rng) -> Text {
  List.filled_by(1 + rng.below(3), _ => Letter.all[rng.below(2)].name).join("")
}

// Half of the conditions are empty, or few rules would ever apply.
fn any_condition(edit rng: Rng) -> List<Text> {
  List.filled_by(max(rng.below(6) - 2, 0), _ => any_phrase(edit rng))
}

test "so it does with several phrases to a side, both required and forbidden" (seed: u32) {
  var rng = random.new(seed)
  rules = List.filled_by(1 + rng.below(4), _ => Rule {
    heard: any_phrase(edit rng),
    only_at_start: rng.below(6) == 0,
    only_after: any_condition(edit rng),
    never_after: any_condition(edit rng),
    only_before: any_condition(edit rng),
    never_before: any_condition(edit rng),
  })

  speech: List<(Letter, Gap)> = List.filled_by(24, _ => (Letter.all[rng.below(2)], rng.below(4)))
  limit = rng.below(10)
  expect_as_in_model(rules, limit, speech, [])

  marks = speech.map(_ => Marks.all[max(rng.below(12) - 8, 0)])
  expect_as_in_model(rules, limit, speech, marks)

  // Half of the rules now take a comma, and most of the unmarked words have one.
  takers = rules.map(it => Rule { ..it, takes_comma: rng.below(2) == 0 })
  commas = marks.map(it => if it == :unmarked and rng.below(3) > 0 { Marks.comma } else { it })
  expect_as_in_model(rules, limit, speech, commas)
  expect_as_in_model(takers, limit, speech, commas)
}
