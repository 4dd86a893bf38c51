// Tries a clause on every program before it's saved, and suggests clauses and exceptions.
import ./clause { Clause, Condition }
import ./project
import ./replacements
import ./review { Finding, Recording, Review, Tally }
import ./sentences
import ./words { Millis }

// A longer miss is a gap in the corrected copy, and not something to write a clause for.
const longest_suggestion = 6

// A finding that the clause had a part in, and the position of its program.
pub data Sighting { program: Size, finding: Finding }

// `total` is for all of the clauses together. The sightings have the new mistakes first.
pub data Trial { total: Tally, uses: Int, sightings: List<Sighting> }

pub fn Trial.new(
  draft: Clause,
  saved: List<Clause>,
  recordings: [Recording],
  limit: Millis,
) -> Trial {
  clauses = project.with_clause(saved, draft)
  id = if clauses.size > saved.size { clauses[clauses.size - 1].id } else { draft.id }
  reviews = recordings.map(recording => Review(recording, clauses, limit))

  var sightings = List<Sighting>()
  for program, report in reviews {
    for finding in report.findings {
      if finding.clause_ids.has(id) or finding.late_clause_id == id {
        sightings.push(Sighting { program, finding })
      }
    }
  }

  sightings.sort_by(it => it.finding.verdict != :broken)
  Trial { total: total(reviews), uses: reviews.sum(it => it.uses_of(id)), sightings }
}

pub fn total(reviews: [Review]) -> Tally {
  Tally {
    fixed: reviews.sum(it => it.tally.fixed),
    broken: reviews.sum(it => it.tally.broken),
    left: reviews.sum(it => it.tally.left),
  }
}

// A clause that would fix a miss. Words that were never heard can't be fixed, and nor can those of
// two sentences.
pub fn suggested_clause(missed: Finding, recording: Recording) -> Clause? {
  if missed.spans_sentences { return none }
  (heard, expected) = (words.phrase(missed.heard), words.spellings(missed.expected))
  if heard.is_empty() or max(heard.size, expected.size) > longest_suggestion { return none }

  // It names each apostrophe or abbreviation's stop that the copy does without, so that it's
  // replaced too.
  (start, end) = replacements.touching_apostrophes(missed.heard)
  (wanted_start, wanted_end) = replacements.touching_apostrophes(missed.expected)
  opening = if wanted_start.is_empty() { start } else { "" }
  names_stop = recording.heard[missed.to - 1].has_abbreviation_stop
    and not sentences.has_touching_stop(missed.expected)
  closing = if names_stop { "." } else if wanted_end.is_empty() { end } else { "" }
  Clause { heard: "{opening}{heard.join(" ")}{closing}", replacement: words.bare(missed.expected) }
}

// The exceptions that would keep a clause away from a finding: one for the word on each side of its
// match, if that's in the same sentence.
pub fn exceptions(finding: Finding, recording: Recording) -> List<(Condition, Text)> {
  (from, to) = if finding.removal_from is some(start) {
    (start, finding.from)
  } else {
    (finding.from, finding.to)
  }

  heard = recording.heard
  var sides = List<(Condition, Text)>()
  if not sentences.is_break(heard, from) {
    sides.push((:never_after, words.key(heard[from - 1].text)))
  }

  if not sentences.is_break(heard, to) { sides.push((:never_before, words.key(heard[to].text))) }
  sides.filter(side => not side.1.is_empty())
}
