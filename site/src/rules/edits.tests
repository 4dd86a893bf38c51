import ./helpers { long_texts, plain_errors }
import ./words

expect word_errors(
  words.phrase("um in seven oaks the rain"),
  words.phrase("in Sevenoaks the rain fell"),
) == 4

test "long texts have as many errors as the plain table says" (seed: u32) {
  (captions, corrected) = long_texts(seed)
  expect word_errors(captions, corrected) == plain_errors(captions, corrected)
}

test "partners are equal words in order, and leave the fewest changes" (seed: u32) {
  (captions, corrected) = long_texts(seed)
  var changes = 0, next_at = 0, next_word = 0
  for at, partner in partners(captions, corrected) {
    word = partner else continue
    expect word >= next_word and captions[at] == corrected[word]
    changes += max(at - next_at, word - next_word)
    (next_at, next_word) = (at + 1, word + 1)
  }

  changes += max(captions.size - next_at, corrected.size - next_word)
  expect changes == plain_errors(captions, corrected)
}
