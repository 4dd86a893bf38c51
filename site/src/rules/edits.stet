// The fewest words that must be replaced, added or removed to make the corrected copy.
import ./edit_table { Table }

// The fewest changes that turn the captions' last `i` words into the copy's last `j`.
pub spec fn fewest(captions: [Text], corrected: [Text], i: Int, j: Int) -> Int {
  if i <= 0 or j <= 0 { return max(i, j) }
  is_same = captions[captions.size - i] == corrected[corrected.size - j]
  by_pairing = fewest(captions, corrected, i - 1, j - 1) + (if is_same { 0 } else { 1 })
  by_removing = fewest(captions, corrected, i - 1, j) + 1
  by_adding = fewest(captions, corrected, i, j - 1) + 1
  min(by_pairing, min(by_removing, by_adding))
}

// How many words have to be replaced, added or removed to turn the captions into the copy.
pub fn word_errors(captions: [Text], corrected: [Text]) -> Int {
  claim result == fewest(captions, corrected, captions.size, corrected.size)

  Table(captions, corrected).changes
}
