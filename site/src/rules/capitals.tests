test "a text's first word gains a capital, unless it has one or begins with no letter" {
  (text, expected) = each(
    ("the Vine,", "The Vine,"),
    ("- “élan”", "- “Élan”"),
    ("’tis", "’Tis"),
    ("ǆep", "ǅep"),
    ("iPhone sales", "iPhone sales"),
    ("5g", "5g"),
    ("-ish", "-ish"),
    ("ⅷ", "ⅷ"),
    ("…", "…"),
  )

  expect capitalized(text) == expected
}

test "a word's capital is seen inside its opening marks, and only at its start" {
  expect begins_with_capital(each("Um,", "- “Él", "ǅep"))
  expect not begins_with_capital(each("um", "iPhone", "5G", "字", "…"))
}
