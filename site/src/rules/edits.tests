import ./helpers { long_texts, plain_errors }
import ./words

expect word_errors(
  words.phrase("um in seven oaks the rain"),
  words.phrase("in Sevenoaks the rain fell"),
) == 4

test "long texts have as many errors as the plain table says" (seed: u32) {
  (captions, corrected) = long_texts(seed)
  expect word_errors(captions, corrected) == plain_errors(captions, corrected)
}
