import ./sample { kent }

test "at every moment, a heard word is either on its way to the screen or held within the limit" {
  limit = each(0, 300, 900, 3000)
  captions = Review(kent.programs[each(0..3)].recording(), kent.clauses, limit).captions
  for now in 0..span(captions.heard).1 by 50 {
    released = captions.shown.filter(it => it.at <= now).sum(it => it.to - it.from)
    hold = hold_at(captions, now)
    expect released + (hold?.words.size else 0) == captions.heard.count(it => it.at <= now)
    expect (hold?.waited else 0) <= limit
  }
}

test "a transcript that's timed by the clock on the wall starts at its first word" {
  expect span([Word { text: "Good", at: 64_800_000 }]) == (64_799_500, 64_800_500)
}
