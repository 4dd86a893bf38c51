// Judges the captions against the corrected copy.
import ./alignment { Baseline, Cut, Piece }

pub table Verdict | label: Str {
  right           | "Right"
  fixed           | "Fixed"
  broken          | "New mistake"
  missed          | "Missed"
  misfixed        | "Still wrong"
}

// What lies between two cuts.
pub data Stretch { start: Cut, end: Cut, verdict: Verdict }

table verdict(was_right: Bool, is_right: Bool, was_changed: Bool) -> Verdict {
  true  | true  | _     => :right
  false | true  | _     => :fixed
  true  | false | _     => :broken
  false | false | false => :missed
  false | false | true  => :misfixed
}

fn judge(pieces: [Piece], expected: [Text]) -> Verdict {
  heard = pieces.flat_map(piece => piece.heard)
  shown = pieces.flat_map(piece => piece.shown)
  verdict(heard == expected, shown == expected, heard != shown)
}

// The clauses get credit just where they made wrong words right, and blame just for the opposite.
// Words that were wrong and stay wrong were missed if nothing changed them.
pub spec fn is_deserved(given: Verdict, heard: [Text], shown: [Text], expected: [Text]) -> Bool {
  match given {
    :right => heard == expected and shown == expected
    :fixed => heard != expected and shown == expected
    :broken => heard == expected and shown != expected
    :missed => heard != expected and shown == heard
    :misfixed => heard != expected and shown != expected and shown != heard
  }
}

pub spec fn is_fair(stretch: Stretch, pieces: [Piece], corrected: [Text]) -> Bool {
  (start, end) = (stretch.start, stretch.end)
  if not (start.piece <= end.piece <= pieces.size) { return false }
  if not (start.word <= end.word <= corrected.size) { return false }
  heard = pieces[start.piece..end.piece].flat_map(piece => piece.heard)
  shown = pieces[start.piece..end.piece].flat_map(piece => piece.shown)
  is_deserved(stretch.verdict, heard, shown, corrected[start.word..end.word])
}

// Whether the stretches run one after another from the start of both texts to `end`, and none is
// empty.
pub spec fn cover(stretches: [Stretch], end: Cut) -> Bool {
  origin = Cut { piece: 0, word: 0 }
  if stretches.size == 0 { return end == origin }
  stretches[0].start == origin
    and stretches[stretches.size - 1].end == end
    and (every i in 1..stretches.size { stretches[i - 1].end == stretches[i].start })
    and (every stretch in stretches { stretch.start.is_before(stretch.end) })
}

pub fn compare(pieces: [Piece], baseline: Baseline) -> List<Stretch> {
  claim every stretch in result { is_fair(stretch, pieces, baseline.corrected) }
  claim cover(result, Cut { piece: pieces.size, word: baseline.corrected.size })

  cuts = alignment.cuts(pieces, baseline)
  var stretches = List<Stretch>()
  for i in 1..cuts.size {
    invariant cover(stretches, cuts[i - 1])

    (start, end) = (cuts[i - 1], cuts[i])
    given = judge(pieces[start.piece..end.piece], baseline.corrected[start.word..end.word])
    stretches.push(Stretch { start, end, verdict: given })
  }

  stretches
}
