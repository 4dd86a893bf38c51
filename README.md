# Live Caption Correction Rules

Speech recognition keeps hearing "Sevenoaks" as "seven oaks". On this page a captioner writes clauses
that put such words right, replays a timed transcript through them, and sees what they fix, what they
break and how long they delay words. It runs in the browser with no server, and keeps your work there.

It's written in Stet, whose pages are experimental, and has been tried only in Chromium.

    stet run --watch    # serves the page, and prints its address
    stet prove          # proves the claims
    stet test           # runs the tests
    stet release        # writes the site to site/dist

## Using it

- **Play** the sample. The bar under the captions says which words are held, and for which clause. On
  the timeline, a word's thread leans further the longer it waited, and a dashed line ends each sentence.
- **Work through the findings.** *Write clause* starts a clause from a miss. As you type, it's tried on
  every program, and a new mistake offers the exceptions that would keep the clause away from it.
- **Keep a clause to some programs** under *Only in*. Enter, a pasted line's end or leaving the field ends a
  name, and a comma or semicolon doesn't. Text that chooses no program is kept, as "no such program".
- **Choose the hold limit** under a chart of what each limit would fix and break.
- **Add a program** of your own. Its transcript is SRT, WebVTT, or lines such as `0:04.5 good evening`.
  Words that share a cue or a line are spaced evenly, so their delays are estimates. For exact delays,
  give each word its own time. Its editor has the switch *Follow its sentences*.
- **Project** edits the *Abbreviations*, saves everything as a file, or starts afresh. Press `?` for the keys.

An editor's changes are kept once you press Save. Until then Escape, a reload or a file that would replace
them asks first, even for a word that's typed and not yet entered. Cancel doesn't ask. Save and Delete ask
if another tab has changed that clause, program or list meanwhile. If the browser's storage is full, the page
says so, and asks before it's closed.

No tab erases work that another has saved, and that it hasn't shown, without asking. A tab can fall behind
like that if its own save failed, or if it was frozen. It then keeps its changes unsaved, under a notice that
asks which tab's project to keep. The two aren't merged, but *Save as a file* saves this tab's.

If the stored project can't be read, the page shows the sample, with a notice that offers the text that it
found as a file. The notice stays through changes and reloads until it's dismissed, which deletes that text.

## The rules

These are proved for any transcript, clauses and limit, in
[captioner.stet](site/src/rules/captioner.stet), [matching.stet](site/src/rules/matching.stet),
[clause.stet](site/src/rules/clause.stet), [sentences.stet](site/src/rules/sentences.stet),
[comma.stet](site/src/rules/comma.stet), [leftovers.stet](site/src/rules/leftovers.stet) and
[playback.stet](site/src/rules/playback.stet).

All the proofs start from words that have already been read. Reading the words and their times, telling a word
from its punctuation, and finding the marks that end a sentence are only tested. So is the rule
that, within a sentence, the punctuation around a word never stops a match, defeats an exception or counts as a
mistake. It's tried with each stop, comma, colon, question or exclamation mark, bracket and quote that Unicode names.

- **A word that has been shown is never changed.** The captioner only adds to what it has shown, and
  deals with each heard word once, in order. The monitor's lines have just those words, each from the
  time of its release, in a place that no later word affects. A word gains nothing but a removal's closing
  brackets and closing quotes, and the ending marks of its own sentence. A line only grows at its end,
  until two newer ones push it off the top.
- **No word is held longer than the limit.** It waits only behind an earlier word, for a better match that's
  still in doubt, or because a clause that would take its comma could match next. That the wait for a comma
  ends once the comma is settled is only tested, and *Limits* has a case where it's needless.
- **The longest completed match wins,** of those that start at the same word. In a tie, the clause that's higher
  in the list wins. A better match from that word is lost only when the limit runs out, and no choice depends
  on a word that came later. A match that starts earlier keeps its words, even from a longer one that overlaps it.
- **Replacement text is never fed back.** Matches and their conditions see only the heard words, and
  sentences are marked on those before any clause runs.
- **No clause reaches outside its sentence,** to match or for a condition. No word is held once its sentence's
  last word has come, or the next speaker's first.
- A word that no clause takes is shown just as it was heard, unless it follows a removal or loses its
  comma to one.
- **The comma before a removal goes only if that clause has *Take the comma before it*,** and really removes
  the very next words of the sentence. It then stays only if the limit ran out first. Where no clause has the
  option, no word loses its comma this way, or waits to see if it will. Which words have a comma to lose is only
  tested. A comma inside a match, as in "seven, oaks", goes with or without the option.
- However short the limit, **a clause never replaces words where its conditions turn out not to hold.**
- A program gets just the clauses that are switched on and meant for it, with each condition on its own
  side. One that's *Only at a sentence's start* matches nowhere else.

These are proved of the report, in [review.stet](site/src/rules/review.stet),
[comparison.stet](site/src/rules/comparison.stet) and [edits.stet](site/src/rules/edits.stet).

- **No word is left out of the comparison, or judged twice.** The stretches that are judged cover the
  captions and the corrected copy, in order. Which words go together in a stretch is only tested, and the
  totals below depend on that.
- **Each stretch gets the verdict that it deserves,** and is one finding. The totals of fixes, new mistakes
  and mistakes that are left count those findings.

  | | Shown right | Shown wrong |
  |-|-|-|
  | **Heard right** | Right | New mistake |
  | **Heard wrong** | Fixed | Missed if it's shown as it was heard, and otherwise Still wrong |

- **Word accuracy counts exactly the fewest changes that make the corrected copy.** A word that's replaced,
  added or removed counts one. That's proved of both percentages, as heard and as shown. Rounding them for
  the page is only tested.

These are proved of a project, in [project.stet](site/src/rules/project.stet). Keeping it in the browser, Undo,
and sharing it between tabs are only tested, with drawn steps for two tabs.

- Saving a clause moves none in the list.
- Text that's a program's whole name, ignoring capitals, chooses that program. Part of a name chooses it only if
  no other name has that part. Getting that text from the field *Only in* is only tested.
- Renaming or deleting a program changes neither which clauses each program has, nor any other program's texts.
- A stored project opens just as it was stored, except that a clause which couldn't be saved today is switched off.

### Limits

- If more than two lines are released at the same instant, only the last two are seen, though the report
  counts them all as shown. That takes a very long replacement, or a long line or cue with the same start as
  the next.
- A sentence that really ends in an abbreviation or a single letter, as in "on the High St." or "so do I.",
  runs on into the next.
- Single quotes may be apostrophes, so a removal takes them with its word. "'Um, no,' she said" shows
  "No,' she said". It takes ¿ and ¡ too.
- The chart and its best limit count only fixes and new mistakes, so they don't show that a shorter limit
  leaves more commas before removals.
- A comma is waited on for a clause that can never win, if the clause that always beats it needs a later word
  to match, as when both have the same *Never before*.
- A new program gets the clauses of a deleted one with its name.
- The project is in the browser's ordinary storage, which has no lock. So if two tabs save within a few
  milliseconds, one save can be lost unasked. A browser that's killed can lose its last minute of saves,
  and a phone may close an editor without asking.
- A corrected copy whose lines all begin like rising times, such as "1,000" and then "2,500", is taken as
  timed, and those numbers aren't compared.

### Where the proofs stop

A transcript that's read is proved to have its words in time order. Replaying it is proved to finish and
never to panic, and working out what's held is proved never to panic. The other proofs are about calls
that return. Elsewhere an index or a sum may be checked at run time, and so is the comparison's need for
as many heard words as the copy was lined up with.

These are only tested:

- splitting a text into words, and the handling of capitals, apostrophes, dashes and other punctuation
  ([words.stet](site/src/rules/words.stet), [punctuation.stet](site/src/rules/punctuation.stet)). The claims use
  those same functions, so they'd miss a slip there.
  Generated tests check that no dash gets a clause past an exception, and which marks a replacement keeps;
- telling an ending mark from an ellipsis or an abbreviation's stop, and finding a speaker's dash. It's proved
  which word is due a sentence's capital, a dash or ending marks, but adding the capital or dash is only tested;
- which characters are brackets or quotes, whether a quote opens or closes, which two make a pair, and that none
  is lost. A generated test checks that each word shown is inside just the pairs that it was heard in;
- finding the comma that ends a word, telling it from one that's typed in a replacement, and taking it off. So
  too that *Take the comma before it* changes no match, verdict or accuracy;
- exceptions in a sentence where a long dash joins words, as in "fell—and". It's proved that an exception always
  stops its clause if its words are there as separate words. That it stops the clause nowhere else is proved
  only for sentences with no such dash ([exception.stet](site/src/rules/exception.stet));
- which words and times are read from a transcript or a corrected copy, and reading project files;
- lining captions up with the corrected copy, as *How the findings are lined up* describes. Its first three
  rules are checked on generated input, two of them against a slow model;
- the words that a finding quotes, the clauses that it names and whether it spans two sentences, the delays,
  the chart, each clause's own counts, and a draft's trial and suggestions;
- that the page hands these rules the open program, its clauses, the abbreviations and the limit;
- all that the page draws, its controls, its questions before work is lost, and its notice of a damaged project.
  Page tests read back its figures, lists and drawings.

As a check on the claims themselves, slow models get the same words at the same times from generated
clauses and sentences, the same capitals, dashes, commas, closing and ending marks, the same lines on the monitor, and
the same accuracy.

## Sentences

Three rules must always hold. No clause reaches outside its sentence, and no word is held once its sentence
is known to have ended. Only what was heard decides where a sentence ends, and never a replacement. A word on
screen keeps its place in its line, and gains nothing but a removal's ending marks, closing brackets and closing quotes.

**Where they end**

- A sentence ends at a heard word whose closing marks include an *ending mark*: . ? ! 。 ？ ！ । ۔ or ؟. A new
  one also begins at a *speaker's dash*, which is lone hyphens that go with the next word.
- An ellipsis has no ending mark. That's … or several dots, even spaced as in ". . .".
- Nor is an *abbreviation's stop* one. It touches initials (J., U.S., a.m.), or a word in the project's
  *Abbreviations*, ignoring capitals, even after a long dash. Initials are single letters, in an alphabet that
  has capitals. *Abbreviations* starts as Mr, Mrs, Ms, Dr and St, and each entry is one word.
- Each program has a switch, *Follow its sentences*. With it off, the whole transcript is one sentence, though
  a speaker's dash and an abbreviation's stop are still shown as below.
- An older project opens with those five abbreviations, and with every program following its sentences.

**Matching**

- A match and its conditions lie in one sentence. Words outside it neither meet a condition nor break one. So
  whatever is held is shown as soon as a sentence's last word arrives, or the next speaker's first.
- A clause that's *Only at a sentence's start* matches only from a sentence's first heard word, and can't have
  an *Only after*.

**What's shown**

- If a sentence's first heard word begins with a capital, so does its first word shown, inside any opening
  marks. A word that has a capital anywhere (iPhone), or begins with no letter (5g), stays as it is.
- A removed speaker's dash goes to the next word shown, even in a later sentence, unless that has one.
- If a removal ends a sentence, its ending marks are added straight after that sentence's last word shown, at
  the removal's time, even on a full line. They're dropped if there's no such word, or its closing marks
  include anything but quotes, brackets and apostrophes.
- Brackets and quotes that open a removed word go to the next word shown. Those that close one are added straight
  after the last word shown, at the removal's time. Either word may be in another sentence, and with no such
  word they're dropped. They keep the order in which they were heard, among any ending marks too, but not any
  spaces between them. A pair that holds only removed words goes with them, and so do a removal's other marks.
- A bracket, or „, opens or closes by its shape. Any other quote does so by its side of the word. Double quotes
  of any shape make a pair, and so do « and », or ‹ and ›, either way round.
- An abbreviation's stop that's typed at the end of *When it hears* is replaced with its word. *Write clause*
  keeps it if the corrected words have none there. A stop that ends a sentence is never replaced.

**The report**

- Words are judged as they're shown. Where capitals count, a word that gains one after a removal is a finding
  of its own. If that fixes or breaks it, it counts for the clause that removed the word before it. If it was
  misheard, it's *Still wrong*, and offers *Write clause*.
- A miss that spans two sentences says so, and has no *Write clause*. No exception is suggested from another
  sentence.

## The comma before a removal

Two rules must always hold. A comma goes only where a clause with *Take the comma before it* really removes
the words after it. A program that has no such clause shows the same words at the same times as it would
if there were no such option.

- The option starts off, in older projects too. A clause that has a replacement can't be saved with it.
- When such a clause removes words, the word heard just before them in their sentence is shown without its
  comma (, ， 、 or ،), whether it's shown as it was heard or is replaced. The comma has to be its last mark, and
  one that's typed in a replacement stays. If that word was removed too, no earlier comma goes.
- The removal's ending marks are then added as they are after any word that has no comma. So they follow a
  closing quote, but are still dropped after another mark, such as an abbreviation's stop.
- A word that has been shown is never changed, so one that could lose its comma is held until that's settled.
  That counts as a delay, and the bar under the captions names the clause. A replacement is held as a whole.
- It's settled once every clause that could still win after it would take the comma and one has matched, or
  once none of them would. A clause can't win if a better one is complete as soon as its words are heard.
- If the word's limit comes first, it's shown with its comma, and the words after it are dealt with as they
  would have been. So a pause can leave a comma, but the option never changes which clause matches. Where those
  words came at the same instant, their limit runs out too, and the comma follows what's done with them.
- The comparison ignores punctuation, so a comma that goes is neither a fix nor a mistake. The findings and
  a draft's trial strike it out.

## How the findings are lined up

- Where no clause matches, the findings follow a lining-up with the fewest changes. Wrong words that are
  left side by side are one finding.
- If every such lining-up of the captions pairs a replacement, word for word, with the same run of words
  in the copy, that replacement is never *Still wrong*.
- If the recognizer got every word right, nothing is *Fixed* or left to fix, and there's a new mistake
  unless the captions are right too. If the captions are all right, there's no mistake of any kind.
- A fix or a new mistake is reported though its neighbors are wrong, even if it would take fewer changes
  to write over it. So the findings around a replacement can ask for more changes than word accuracy
  counts. But a removal in the middle of wrong words is part of their finding, unless the copy has the
  words that it removed. And where a replacement and an untouched word are in the copy in the opposite
  order, only one of them is paired.
- A word that has gained a capital is lined up as a replacement is.
- Where linings-up tie, any fixed choice will do, and word accuracy is the same for them all. The page
  goes from the start, and keeps pairing words, or keeps changing them, for as long as that costs no
  more. It prefers removing a word to adding one, and adding to replacing.

## What the brief left open

- The longest match is the one that replaces the most words, not counting its conditions. In a tie, the
  clause that's higher in the list wins, and is waited for.
- A clause with a *Never before* condition isn't complete until what follows has been heard, or its sentence
  has ended. If the limit comes first, the clause doesn't apply. So a pause in a sentence can cost a fix, but
  can't defeat an exception.
- A clause isn't waited for where its *Only before* phrase would also break a *Never before* condition.
- A word that arrives exactly at the limit is in time. Nothing waits after a transcript's last word.
- Within a sentence, matching ignores capitals and the punctuation around words. A replacement is shown
  as it was typed, inside the outer punctuation of the words that it replaces. Marks between those words go
  with them. An empty replacement removes the words with their punctuation. *Sentences* and *The comma
  before a removal*, above, have the exceptions.
- A single dot straight before a word's first digit is part of the word, so ".5" isn't "5", in matching, the
  comparison or *Write clause*. An ellipsis there, as in "...5", is punctuation, if its dots touch. Where the
  marks around a replacement would change its word, a space parts them from it, as in "... .5".
- Where an apostrophe (', ’ or ‘) is typed at the very start or end of *When it hears*, one that touches
  the heard word at that edge is replaced along with it. *Write clause* keeps such an apostrophe if the
  corrected words have none touching them there.
- Punctuation is the stops, commas, colons, semicolons, question and exclamation marks, brackets and quotes of
  every script, with … – and —. Signs such as £ % & # @ / < and > are part of their word, and so is a mark
  that's inside one, as in "fell,and". Only the ending marks under *Sentences* end a sentence, so ॥ and ። don't.
- Punctuation that stands alone in a transcript, as in "seven — oaks", is part of the word before it, or
  of the next if it's an opening bracket or quote. It takes that word's time.
- Hyphens that stand alone, one or several, are a dash, and so is a minus sign. They're shown, but matching
  and the comparison ignore them, even in "5 - 3". They go with the word before them on their line, or with
  the next word if there's none. One hyphen that touches a word or its punctuation is part of the word.
  Two or more there are a long dash, so "fell--and" is the same as "fell—and", and "--no" has no speaker's dash.
  Rarer dashes, such as ― and ‒, count as hyphens here.
- A long dash with no spaces around it, as in "fell—and", makes one word of two, but *Never before* and
  *Never after* see both of them.
- An older project still opens if a clause's heard words or one of its conditions is only hyphens or
  punctuation, or if only those tell a required phrase from a forbidden one. That clause is switched off until
  it's edited.
- The lines of a transcript or a corrected copy may end in CR, LF or CRLF. An older project still opens
  if that brings a fault in its transcript to light, and the page names the line.
- Text that's outside any cue of an SRT or WebVTT file goes with the cue before it, or else the first,
  unless it's a header, a note, or a cue's name or number. So a mistyped arrow shows in the captions.
- The monitor has two lines of 32 columns, and a longer word gets a line to itself. The marks that a removal
  adds may run past the last column.
- A corrected copy may have times, which aren't compared. They're known by its being SRT or WebVTT, by its
  having several lines that are all timed and not all in whole seconds, or by its starting with the
  transcript's first time.
- The comparison ignores the punctuation around words, and any that stands alone. Each program says
  whether capitals count. Word accuracy is 100%, less the fewest changes as a share of the corrected
  copy's words, and stops at 0%.
- A clause goes on naming a program that has been deleted, and doesn't spread to the others. One that's
  already there can't be renamed into it.

With an hour's transcript and a hundred clauses, playback is smooth, but saving a clause takes a second
or two, since the chart replays the program at every limit. Lining up takes time in proportion to a
program's length times its mistakes, so it's slower for several hours, or for a copy of just a part.

## The code

site/src/rules has the rules, with no vars or views. workbench.stet and player.stet have the state, and
site/src/views draws it.

The page uses Stet's look, data_table, sortable, code_view, undo, uploads, icons, dialog, toasts, tabs,
menus, tooltips, shortcuts and combobox. It leaves four parts that might have fitted:

- MultiSelect is used for conditions and abbreviations, but not for *Only in*, since it ends a typed entry at
  any comma or semicolon. That field has combobox's list and keys, under chips of its own.
- diff_view compares two texts, but a verdict needs three: heard, shown and corrected.
- zoomable pans a whole picture, but the timeline follows the playhead and draws just the words near it.
- panes fill a frame of fixed size, but this page scrolls, and folds into one column on a phone.
