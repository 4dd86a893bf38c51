// Judges the captions against the corrected copy.
import ./alignment { Baseline, Cut, Piece }

pub table Verdict | label: Str {
  right           | "Right"
  fixed           | "Fixed"
  broken          | "New mistake"
  missed          | "Missed"
  misfixed        | "Still wrong"
}

// What lies between two cuts.
pub data Stretch { start: Cut, end: Cut, verdict: Verdict }

table verdict(was_right: Bool, is_right: Bool, was_changed: Bool) -> Verdict {
  true  | true  | _     => :right
  false | true  | _     => :fixed
  true  | false | _     => :broken
  false | false | false => :missed
  false | false | true  => :misfixed
}

fn judge(pieces: [Piece], expected: [Text]) -> Verdict {
  heard = pieces.flat_map(piece => piece.heard)
  shown = pieces.flat_map(piece => piece.shown)
  verdict(heard == expected, shown == expected, heard != shown)
}

// The clauses get credit just where they made wrong words right, and blame just for the opposite.
spec fn is_fair(stretch: Stretch, pieces: [Piece], corrected: [Text]) -> Bool {
  (start, end) = (stretch.start, stretch.end)
  if not (start.piece <= end.piece <= pieces.size) { return false }
  if not (start.word <= end.word <= corrected.size) { return false }
  heard = pieces[start.piece..end.piece].flat_map(piece => piece.heard)
  shown = pieces[start.piece..end.piece].flat_map(piece => piece.shown)
  expected = corrected[start.word..end.word]
  (stretch.verdict == :fixed) == (heard != expected and shown == expected)
    and (stretch.verdict == :broken) == (heard == expected and shown != expected)
}

pub fn compare(pieces: [Piece], baseline: Baseline) -> List<Stretch> {
  claim every stretch in result { is_fair(stretch, pieces, baseline.corrected) }

  cuts = alignment.cuts(pieces, baseline)
  var stretches = List<Stretch>()
  for i in 1..cuts.size {
    invariant every stretch in stretches { is_fair(stretch, pieces, baseline.corrected) }

    (start, end) = (cuts[i - 1], cuts[i])
    given = judge(pieces[start.piece..end.piece], baseline.corrected[start.word..end.word])
    stretches.push(Stretch { start, end, verdict: given })
  }

  stretches
}
