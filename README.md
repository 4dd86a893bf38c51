# Live Caption Correction Rules

Speech recognition keeps hearing "Sevenoaks" as "seven oaks". On this page a captioner writes *clauses* that
put such words right, replays a timed transcript through them, and sees what they fix, what they break and
how long they delay words. It runs in the browser with no server, and keeps your work there.

## Start here

The page is written in Stet, whose pages are experimental, and has been tried only in Chromium. Run this in
the project's folder, and open the address that it prints.

    stet run --watch

The page opens with a sample. To write your first clause:

1. Choose *Project*, *Start an empty project* and *Add a transcript*.
2. Enter these lines as the *Timed transcript*. Each begins with its time in seconds.

       0 Trains to seven oaks are late.
       3 The wind felled seven oaks today.

3. Enter this as the *Corrected copy*, and press *Save*. There's 1 left to fix, and word accuracy is 81.8%.

       Trains to Sevenoaks are late. The wind felled seven oaks today.

4. Press *Write clause* beside the miss. It offers `seven oaks` → `Sevenoaks`, and tries that as you type. The
   trial has 2 matches: one fix, and one new mistake, since the wind really did fell seven oaks.
5. The mistake offers two exceptions, *Never after “felled”* and *Never before “today”*. Take the first, and
   press *Save*. There's now 1 fix, no new mistake and 100% accuracy. The longest delay is 0.35 s, and 1 of
   12 words is delayed.

Press *Play* to watch. The bar under the captions says which words are held, and for which clause. On the
timeline, a word's thread leans further the longer it waited, and a dashed line ends each sentence. The chart
under *Hold limit* shows what each limit would fix and break. Press `?` for the keys.

## What is proved

These rules are proved for any transcript, clauses and limit, starting from words that have already been read.

- **A word that has been shown is never changed.** Each heard word is dealt with once, in order. The monitor has
  just the words released so far, each in a line and column that no later word affects (but see *Limits* for
  right-to-left text). A word gains only a removal's closing brackets and quotes, and its own sentence's
  ending marks. A line only grows at its end, until two newer ones push it off.
- **No word is held longer than the limit.** It waits only behind an earlier word, for a better match that's
  still in doubt, or because a clause that would take its comma could match next.
- **The longest completed match wins,** of those that start at the same word. Length is the number of words
  replaced, and in a tie the higher clause wins. A better match is lost only when the limit runs out, and no
  choice depends on a word that came later. A match that starts earlier keeps its words, even from a longer one.
- **Replacement text is never fed back.** Matches, conditions and sentences go by the heard words alone.
- **No clause reaches outside its sentence.** Words beyond it neither meet a condition nor break one. Nothing is
  held once a sentence's last word has come, or the next speaker's first.
- However short the limit, **a clause never replaces words where its conditions turn out not to hold.**
- A program gets just the clauses that are switched on and meant for it, with each condition on its own side.
  One that's *Only at a sentence's start* matches only from a sentence's first heard word.
- A word that no clause takes is shown as it was heard, unless it follows a removal or loses its comma to one.
- A word loses its comma to a removal only if that clause has *Take the comma before it*, and really removes the
  very next words of the sentence. The comma then stays only if the limit ran out first. In a program with no such
  clause, no word waits for its comma.

These are proved of the report.

- The stretches that are judged cover the captions and the corrected copy in order, with no word left out or
  judged twice. Each is one finding, with the verdict in this table, and the totals count those findings.

  | | Shown right | Shown wrong |
  |-|-|-|
  | **Heard right** | Right | New mistake |
  | **Heard wrong** | Fixed | Missed if it's shown as it was heard, and otherwise Still wrong |

- Word accuracy, as heard and as shown, is 100% less the fewest changes as a share of the copy's words, and
  stops at 0%. A word that's replaced, added or removed is one change.

These are proved of a project.

- Saving a clause moves none in the list.
- Text that's a program's whole name, ignoring capitals, chooses that program for *Only in*. Part of a name does
  so only if no other name has that part.
- Renaming or deleting a program changes neither which clauses each program has, nor another program's texts.
- A stored project opens as it was stored, except that a clause which couldn't be saved today is switched off.

A transcript's words are proved to be in time order, replaying them to finish and never panic, and working out
what's held never to panic. The other proofs are about calls that return, so elsewhere an index or a sum may
be checked at run time, as is the comparison's need for as many heard words as the copy was lined up with.

## What is only tested

- Reading transcripts, corrected copies and project files is only tested.
- So is all that's done with characters: telling a word from its punctuation, finding ending marks, dashes and
  commas, pairing brackets and quotes, and putting capitals and marks on words or taking them off. The claims
  call those same functions, and so prove only which word is due a capital, a dash or a mark.
- It's proved that an exception stops its clause wherever its words stand apart, and in a sentence where no long
  dash joins words, that it stops the clause nowhere else. The rest is tested.
- It's only tested that the wait for a comma ends once that's settled, and that taking commas changes no match,
  verdict or accuracy.
- Which words go together in a finding is only tested, and the totals depend on that. So are a finding's quotes,
  clauses and notes, the delays, the chart, each clause's counts, rounding, and a draft's trial and suggestions.
- The page itself is only tested: what it hands these rules, what it draws, its controls and questions, Undo,
  storage and two tabs.

Slow models check the claims themselves on generated input, by getting the same words, times, marks, lines and
accuracy. The tests also try every stop, comma, colon, question or exclamation mark, bracket and quote that
Unicode names.

## The rules by subject

These add to the proved rules above, and *Limits* has the known exceptions.

### Transcripts and corrected copies

- A transcript is SRT, WebVTT, or lines such as `0:04.5 good evening`. Lines may end in CR, LF or CRLF.
- Words that share a cue or a line are spaced evenly, so for exact delays, give each word its own.
- Text outside any cue goes with the cue before it, or else the first, unless it's a header, a note, or a cue's
  name or number. So a mistyped arrow shows in the captions.
- A copy's times aren't compared. It has times if it's SRT or WebVTT, if it has several lines that are all timed
  and not all in whole seconds, or if it starts with the transcript's first time.

### Words and punctuation

- Matching and the comparison ignore punctuation that's around a word or stands alone. Matching ignores
  capitals too, and each program says whether they count in the comparison.
- Punctuation is the stops, commas, colons, semicolons, question and exclamation marks, brackets and quotes of
  every script, with … – and —. Signs such as £ % & # @ / < and > are part of their word, and so is a mark
  inside one, as in "fell,and".
- A single dot straight before a word's first digit is part of it, so ".5" isn't "5". Dots that touch, as in
  "...5", are punctuation.
- Punctuation that stands alone goes with the word before it, or with the next if it's an opening bracket or
  quote, and takes that word's time.
- Hyphens or minus signs that stand alone are a dash, which is shown but otherwise ignored, even in "5 - 3". They
  go with the word before them on their line. If there's none, they're the next word's *speaker's dash*.
- One hyphen that touches a word or its punctuation is part of the word. Two or more are a long dash, so
  "fell--and" is "fell—and", and "--no" has no speaker's dash. Rarer dashes, such as ― and ‒, count as hyphens here.

### Sentences

- A sentence ends at a word whose closing marks include an *ending mark*: . ? ! 。 ？ ！ । ۔ or ؟. No other mark
  ends one, not even ॥ or ።. A new sentence also begins at a speaker's dash.
- An ellipsis has no ending mark. That's … or several dots, even spaced as in ". . .".
- Nor is an *abbreviation's stop* one. It touches initials (J., U.S., a.m.) or a listed word, ignoring capitals,
  even after a long dash. Initials are single letters of an alphabet that has capitals. The list is under
  *Project*, *Abbreviations*. It starts as Mr, Mrs, Ms, Dr and St, and each entry is one word.
- With *Follow its sentences* off, a program is all one sentence, though speakers' dashes and abbreviations'
  stops are still shown by the rules below.

### Clauses and holding

- Under *Only in*, Enter, a pasted line's end or leaving the field ends a name, and a comma or semicolon doesn't.
  Text that chooses no program is kept, as "no such program".
- A clause goes on naming a deleted program, and doesn't spread to the others. No other program can gain the
  clause by being renamed.
- A clause that's *Only at a sentence's start* can't have an *Only after*.
- *Never before* and *Never after* see both of the words that a long dash joins, as in "fell—and".
- A match with a *Never before* isn't complete until what follows has been heard, or its sentence has ended. If the
  limit comes first, it doesn't apply, so a pause can cost a fix, but can't defeat an exception.
- A higher clause that could still tie is waited for. No clause is waited for where its *Only before* phrase would
  also break a *Never before*.
- A word that arrives exactly at the limit is in time. Nothing waits after a transcript's last word.
- The monitor has two lines of 32 columns, and a longer word gets a line to itself.

### Replacements

- A replacement is shown as it was typed, inside the outer punctuation of the words that it replaces. Marks
  between those words go with them, even a comma. Where the marks around it would change its word, a space
  parts them, as in "... .5".
- If an apostrophe (', ’ or ‘) is typed at either end of *When it hears*, one that touches the heard word there is
  replaced too. So is an abbreviation's stop that's typed at the end, but never a stop that ends a sentence.
  *Write clause* types such a mark where the corrected words have none touching them.
- If a sentence's first heard word begins with a capital, so does its first word shown, inside any opening marks,
  even after a removal. A word that has a capital anywhere (iPhone), or begins with no letter (5g), gains none.

### Removals

A clause with an empty replacement removes its words. Their punctuation goes too, except as follows.

- A speaker's dash goes to the next word shown, even in a later sentence, unless that has one.
- Opening brackets and quotes go to the next word shown, and closing ones to the last. That word may be in another
  sentence, and if there's none they're dropped. A pair that holds only removed words goes with them.
- A bracket, or „, opens or closes by its shape, and any other quote by its side of the word. Double quotes of
  any shape make a pair, and so do « and », or ‹ and ›, either way round.
- If the removal ends a sentence, its ending marks go to that sentence's last word shown. They're dropped if there's
  no such word, or it's shown with any closing mark but quotes, brackets and apostrophes.
- Marks keep the order in which they were heard, and lose any spaces between them. Those that the last word gains
  come straight after it at the removal's time, even if they run past the monitor's last column.

Only a removal can have *Take the comma before it*, which starts off.

- The comma (, ， 、 or ،) has to be the last mark of the word heard just before. That word may be replaced, but a
  comma that's typed in its replacement stays. If it was removed too, no earlier comma goes.
- The word, or its whole replacement, is held until its comma is settled, and that counts as a delay. It's settled
  once every clause that could still win next would take the comma and one has matched, or once none would. A
  clause can't win if a better one is complete as soon as its words are heard.
- If the word's limit comes first, it keeps its comma, and the option doesn't affect the words after it. If those
  came at the same instant, their limit runs out too, and the comma follows what's done with them.
- A comma that goes is neither a fix nor a mistake. The findings and a draft's trial strike it out.

### Findings

- Where no clause matches, the findings follow a lining-up with the fewest changes, and wrong words side by side
  are one finding. If every such lining-up of the captions pairs a replacement, word for word, with the same run
  of words in the copy, it's never *Still wrong*.
- If every word was heard right, nothing is *Fixed* or left to fix, and there's a new mistake unless the captions
  are right too. If the captions are all right, there's no mistake of any kind.
- A fix or a new mistake is reported though its neighbors are wrong, so the findings can ask for more changes than
  word accuracy counts. But a removal among wrong words is part of their finding, unless the copy has the removed
  words. Where the copy has a replacement and an untouched word in the opposite order, only one is paired.
- Where linings-up tie, any fixed choice will do. The page goes from the start, and keeps pairing or changing words
  for as long as that costs no more. It prefers removing a word to adding one, and adding to replacing.
- Where capitals count, a word that gains one after a removal is lined up as a replacement is, and is a finding of
  its own. A fix or a new mistake there counts for the removal's clause. If the word was misheard, it's
  *Still wrong*, and offers *Write clause*.
- A miss that spans two sentences says so, and has no *Write clause*. A draft is tried on every program, and no
  exception is suggested from another sentence.

### Keeping your work

- An editor's changes are kept once you press *Save*. Until then Escape, a reload or a file that would replace them
  asks first, even for a word that's typed and not yet entered. *Cancel* doesn't ask.
- *Save* and *Delete* ask if another tab has changed that clause, program or list, unless it renamed or deleted it.
- If the browser's storage is full, the page says so, and asks before it's closed.
- A tab never saves over another's work that it hasn't shown, without asking. It can fall behind if its own save
  failed, or it was frozen. It then keeps its changes unsaved, under a notice that asks which tab's project to keep.
  The two aren't merged, but *Project*, *Save as a file* saves this tab's.
- If the stored project can't be read, the page shows the sample, with a notice that offers the stored text as a
  file. That stays through changes and reloads until it's dismissed, which deletes the text.

### Older projects

A project file is refused if it holds what the editors wouldn't save, such as a clause that hears only "...".
These allowances are made for older projects.

- One that lacks the newer settings gets the five abbreviations, follows its sentences and takes no commas.
- A clause whose heard words or a condition is now only hyphens or punctuation is switched off until it's edited.
  So is one where only those tell a required phrase from a forbidden one. An abbreviation that's now only
  punctuation is kept.
- A transcript with a fault after a carriage return still opens, and the page names the line.

## Limits

**Reading**

- One bad cue has all of a corrected copy's times compared as words. A copy of just a part gets no warning. One whose
  lines all begin like rising times, such as "1,000" and "2,500", is taken as timed.
- A cue that's just a number is lost after a line with only a space. `<br>` and ruby text are joined to their words.
- An SRT file with no blank lines shows its cue numbers, and a line with two times shows the second.
- WebVTT's times for words aren't used, and rolling captions are read with every repeat.

**Words and clauses**

- Direction marks, İ, ß, and hyphens or apostrophes that only look alike make different words.
- "Sevenoaks—and" and "fell...and" are one word each.
- The stop of "non-U.S." ends a sentence. One that really ends in an abbreviation or a single letter, as in
  "on the High St." or "so do I.", runs on into the next.
- A comma splits a condition such as 10,000, unless it's in double quotes.
- *Write clause* drops the last stop of "U.S.", and the outer quotes or apostrophes of the corrected words.
- A removal takes ¿, ¡ and single quotes, which may be apostrophes. So "'Um, no,' she said" shows "No,' she said".
- A comma is waited on for a clause that can never win, if the one that always beats it needs a later word to match,
  as when both have the same *Never before*.
- A new program gets the clauses of a deleted one with its name.

**The screen**

- Right-to-left words move on the monitor after they're shown.
- If more than two lines are released at one instant, only the last two are seen, though the report counts them all.
  That takes a very long replacement, or a long line or cue with the same start as the next.
- The chart and its best limit count only fixes and new mistakes, and not the commas that a shorter limit leaves.
- With an hour's transcript and a hundred clauses, playback is smooth, but saving a clause takes a second or two,
  since the chart replays every limit. Lining up takes time in proportion to a program's length times its mistakes,
  so it's slower for several hours, or for a copy of just a part.

**Saving**

- An editor doesn't ask if another tab has renamed its program or deleted its clause.
- *Delete* doesn't ask before it deletes, and a reload or another tab's change empties Undo.
- The browser's storage has no lock, so if two tabs save within a few milliseconds, one save can be lost unasked. A
  browser that's killed can lose its last minute of saves, and a phone may close an editor without asking.

## The code

    stet test       # runs the tests
    stet prove      # proves the claims
    stet release    # writes the site to site/dist

The rules are in [site/src/rules](site/src/rules), with no vars or views, and each module's tests are beside it.
[site/src/page_tests](site/src/page_tests) tries the same subjects through the page.

| Subject | Modules in rules/ | Page tests |
|-|-|-|
| Transcripts and copies | transcript | transcripts |
| Words and punctuation | words, punctuation, capitals | punctuation |
| Sentences | sentences | sentences |
| Clauses and holding | clause, matching, exception, release, captioner (which has the main claims) | first_clause |
| Replacements | replacements | replacements |
| Removals | leftovers, comma | leftovers, commas |
| Findings | review, comparison, alignment, edits, edit_table, trial | report, long_program |
| The monitor and timeline | playback, threads | app, in site/src |
| Keeping your work | project | unsaved_work, two_tabs, damaged_project |
| Older projects | older_projects | older_projects |

In site/src, workbench.stet edits the project and has Undo, saving.stet keeps it in the browser,
damaged_projects.stet keeps texts that couldn't be read, and player.stet is the clock. views/ draws them, with
each view's tests beside it, and views/unsaved.stet guards all three editors. The tests share
rules/helpers.tests and page_tests/page_helpers.tests.

The page uses Stet's look, data_table, sortable, code_view, undo, uploads, icons, dialog, toasts, tabs,
menus, tooltips, shortcuts and combobox. It leaves four parts that might have fitted:

- MultiSelect is used for conditions and abbreviations, but not for *Only in*, since it ends a typed entry at
  any comma or semicolon. That field has combobox's list and keys, under chips of its own.
- diff_view compares two texts, but a verdict needs three: heard, shown and corrected.
- zoomable pans a whole picture, but the timeline follows the playhead and draws just the words near it.
- panes fill a frame of fixed size, but this page scrolls, and folds into one column on a phone.
