import ./helpers { pattern }

fn standing_of(tried: Pattern, behind: Str, ahead: Str, has_ended: Bool = false) -> Standing {
  tried.standing(words.phrase(behind), words.phrase(ahead), has_ended)
}

test "a match is possible until its last word arrives, or a different one does" {
  town = pattern("seven oaks", "Sevenoaks")
  expect standing_of(town, "", "seven") == :possible
  expect standing_of(town, "", "Seven oaks.") == :complete
  expect standing_of(town, "", "seven elms") == :ruled_out
  expect standing_of(town, "", "seven", has_ended: true) == :ruled_out
}

test "the words before a match settle it at once" {
  town = pattern("seven oaks", "Sevenoaks", only_after: ["in", "near"], never_after: ["dug in"])
  expect standing_of(town, "live near", "seven oaks") == :complete
  expect standing_of(town, "we dug in", "seven oaks") == :ruled_out
  expect standing_of(town, "in all", "seven") == :ruled_out
  expect standing_of(town, "", "seven oaks") == :ruled_out
}

test "a match waits for the words that have to follow it" {
  town = pattern("deal", "Deal", only_before: ["town hall"])
  expect standing_of(town, "", "deal town") == :possible
  expect standing_of(town, "", "deal town hall") == :complete
  expect standing_of(town, "", "deal with") == :ruled_out
  expect standing_of(town, "", "deal", has_ended: true) == :ruled_out
}

test "a match waits to see that a forbidden word doesn't follow it" {
  town = pattern("seven oaks", "Sevenoaks", never_before: ["fell"])
  expect standing_of(town, "", "seven oaks") == :possible
  expect standing_of(town, "", "seven oaks fell") == :ruled_out
  expect standing_of(town, "", "seven oaks council") == :complete
  expect standing_of(town, "", "seven oaks", has_ended: true) == :complete
}

test "a match doesn't wait for a required phrase that begins with a forbidden one" {
  town =
    pattern("deal", "Deal", only_before: ["town hall steps", "pier"], never_before: ["town hall"])
  expect standing_of(town, "", "deal") == :possible
  expect standing_of(town, "", "deal town") == :ruled_out

  hopeless = pattern("seven oaks", "Sevenoaks", only_before: ["town hall"], never_before: ["town"])
  expect standing_of(hopeless, "", each("seven", "seven oaks")) == :ruled_out
}

test "a longer match challenges a complete one, and then beats it" {
  patterns = [pattern("ton bridge", "Tonbridge"), pattern("ton bridge wells", "Tunbridge Wells")]
  expect contest(patterns, [], words.phrase("ton bridge"), false)
    == Contest { winner: 0, challenger: 1 }
  expect contest(patterns, [], words.phrase("ton bridge wells"), false)
    == Contest { winner: 1, challenger: none }
}

test "of two matches of one length, only the first is worth waiting for" {
  (plain, fussy) = (pattern("deal", "bargain"), pattern("deal", "Deal", only_before: ["pier"]))
  expect contest([plain, fussy], [], words.phrase("deal"), false)
    == Contest { winner: 0, challenger: none }
  expect contest([fussy, plain], [], words.phrase("deal"), false)
    == Contest { winner: 1, challenger: 0 }
}
