# Reviews

## 2027-01-08, at 183394f

**Tried:** some forty transcripts and copies in the page, with odd punctuation, other scripts, SRT and WebVTT;
the gaps that README.md names; two tabs, full storage, Undo, and keys pressed in an editor; and 20,000 generated
programs with the comma option on and off. Those gave no panic, no word held past the limit, and no other match,
total or accuracy with the option. In Chromium, opening a project and saving a clause among a hundred took 14 s
for an hour's program, 43 s for three hours, and 28 s for ten of an hour each, with the test's own setup. I
didn't kill a browser or try a phone.

No proved claim failed, and I found no bug in the comma option. Below, the limit is 2 s, and "the town's clause"
is `seven oaks` → `Sevenoaks`.

### Bugs, worst first

1. **After a save fails in one tab, that tab erases what another tab saves.**
   - *Input:* open the sample in tabs A and B, with the storage nearly full (5,230,000 characters under another
     key, in Chromium). In A, add a program with a 20,000-character copy. A says that it couldn't be saved. In B,
     replace Evening News's corrected copy with `an hour of corrections`, which fits and is stored. In A, press Undo.
   - *Right:* B's copy is kept, or A asks first. B was told of no fault, and A never touched that program.
   - *Seen:* the sample's old copy is back in storage and in B, with no question, and B's Undo is disabled. The
     corrections are gone. Once there's room again, switching a clause off in A does the same.

2. **Many common punctuation marks are taken as part of their word.** README.md says that matching and the
   comparison ignore the punctuation around words, and it lists no exceptions.

   | Clause | Transcript | Copy | Right | Seen |
   |-|-|-|-|-|
   | none | `0 यह दिल्ली है` | `यह दिल्ली है।` | 100% | 66.7%, one miss |
   | none | `0 نعم كيف حالك` | `نعم، كيف حالك؟` | 100% | 33.3%, two misses |
   | none | `0 他 说 你好 再见` | `他 说： 你好； （再见）` | 100% | 25.0%, one miss |
   | `橋` → `箸` | `0 これ は 「橋」 です。` | | `「箸」` | no match |
   | the town's | `0 „Er sagte ‚seven oaks‘ heute“` | | `‚Sevenoaks‘` | no match |
   | the town's, *Never before* "fell" | `0 ‹Then seven oaks fell› today` | | no match | `‹Then Sevenoaks fell› today` |

3. **A corrected copy with one bad cue has all its times and numbers compared as words.**
   - *Input:* the town's clause, the transcript `0 In seven oaks today`, and this copy, whose second cue ends
     before it starts:

         1
         00:00:00,000 --> 00:00:01,000
         In Sevenoaks

         2
         00:00:02,000 --> 00:00:01,900
         today

   - *Right:* 100%, as with `00:00:02,900`, since README.md says that an SRT copy's times aren't compared. Or else
     the page names the line, as it does for a transcript.
   - *Seen:* 27.3%, with both cues' numbers and times as misses, and nothing to say which cue is at fault.

4. **An editor doesn't ask if another tab has renamed its program, or deleted its clause.**
   - *Input:* in the sample, choose *Edit program* in tabs A and B. In B, rename it to `News at Six` and save. In
     A, change anything and save.
   - *Right:* A asks. README.md says that Save and Delete do if another tab has changed that clause or program.
   - *Seen:* no question, and a fourth program, Evening News, which has A's changes and doesn't get the clause
     for `seven oaks`. If A presses Delete instead, it says "The program was deleted", and all three are still
     there. Saving a clause that B has deleted brings it back unasked, at the end of the list.

5. **A cue whose text is just a number is lost, if a line with only a space comes before it.** Automatic captions
   are often laid out that way.
   - *Input:* the transcript
     `WEBVTT\n\n00:00.000 --> 00:02.000\n \nit was\n\n00:02.000 --> 00:03.000\n \n1987\n\n00:03.000 --> 00:04.000\n \nI think\n`,
     where `\n` is a line break.
   - *Right:* `it was 1987 I think`. In WebVTT only an empty line ends a cue, and the other two cues are read so.
   - *Seen:* `it was I think`, and the report says that `1987` wasn't heard.

6. **Unseen direction marks make the same word a different one.**
   - *Input:* the cue `0 --> 2` with the text U+200F `שלום לכם`, and that same text as the copy. Or the town's
     clause, and a cue with `seven oaks` between U+202B and U+202C.
   - *Right:* 100% for the first, since the two texts are the same, and `Sevenoaks` for the second.
   - *Seen:* 50.0%, with a miss that says `שלום` should be `שלום`. The clause doesn't match.

### For the owner to decide

I saw each of these. README.md allows them or leaves them open, but they could hurt a user.

- **Should a longer match beat one that starts earlier?** With `near seven` → `near 7` and `seven oaks wheeled` →
  `Sevenoaks Weald`, `0 near seven oaks wheeled` shows `near 7 oaks wheeled`. Only matches that start at the
  same word compete.
- **Should marks with no space after them part two words?** The town's clause, against the copy
  `In Sevenoaks—and beyond`, is *Still wrong* on `0 In seven oaks and beyond`, at 33.3%. `fell...and` and `fell--`
  get past *Never before* "fell", and `um` isn't removed from `-Um, no`.
- **The question can still be lost** where `um` takes the comma. `0 Is it the boys', um? Yes` shows
  `Is it the boys' Yes`. If `um?` comes after the limit, the ticket's own example still shows `Is it, Yes`.
- **The advice ignores commas.** With the option on, Garden Hour offers *Use 0.0 s*, which brings back `they need,`.
- **A removal can leave half a pair of quotes.** With the option, `0 He said, "Um, no."` shows `He said no."`.
- **A clause can join two sentences.** `I scream` → `ice cream` turns `So do I. Scream louder` into
  `So do ice cream louder`. The town's clause matches across a new speaker's `–`, which isn't a hyphen, and across
  the lines `We had seven.` and `. . . oaks fell`.
- **Write clause drops an abbreviation's last stop.** For `you ess` against `U.S.` it offers `U.S`, which then
  scores 100%.
- **Times in a copy are guessed at.** A copy with the lines `1,000 came` and `2,500 left` scores 0% against the
  same words. A timed copy that has lost its first line and gained an untimed one has its times compared as words.
- **Some subtitle files gain words.** Rolling captions that repeat each line are read with every repeat. In an SRT
  file with no blank lines, each cue's number after the first is shown.
- **Lines can go unseen.** Of 16 words on a line that starts at the same time as the next, the first 11 never
  reach the monitor.
- **A new program gets the clauses of a deleted one** with its name.

## 2027-01-08, second review, at 1a6f6a9

**Tried,** where the review above didn't look, and all in the built page in Chromium, with real keys and clicks:
the editors' list fields; pasting; files with a byte-order mark or in UTF-16; a 6 MB project saved as a file and
opened again; odd program names; the findings' search; reordering clauses; Escape pressed many times; Back, a frozen
tab and a killed browser; a phone's screen and touch, as Chromium imitates them; right-to-left text as it's drawn;
and some sixty more transcripts and copies. In three generated hours with known errors, the count of new mistakes
was exact. I didn't try a real phone or another browser.

I saw no panic, and no proved claim failed. The first review's bugs and gaps aren't repeated, and the code hasn't
changed since. The limit and "the town's clause" are as above.

### Bugs, worst first

1. **Typing a program's name that has a comma gives the clause to another program too.**
   - *Input:* programs named `News, 7 January` and `News, 8 January`, of which the first has the transcript
     `0 We planted seven oaks`. Write the town's clause, type `News, 8 January` under *Only in*, and press Save.
   - *Right:* the clause is only in `News, 8 January`, as it is when that name is picked from the list. It's the
     program's exact name, and the page allowed it.
   - *Seen:* the clause is saved for both, and 7 January shows `We planted Sevenoaks`. Pasting the name does the
     same. The other program does appear in the field, but nothing says that it wasn't asked for.

2. **A number's leading decimal point is taken for punctuation, so a figure that's ten times too large is right.**
   It isn't punctuation around the word: like a minus sign that touches a number, it changes what's meant.

   | Clause | Transcript | Copy | Right | Seen |
   |-|-|-|-|-|
   | none | `0 rates rose 5 percent` | `rates rose .5 percent` | a miss, and 75.0% | no finding, and 100% |
   | from *Write clause* | `0 rates rose point five percent` | `rates rose .5 percent` | `point five` → `.5` | `point five` → `5`, which shows `rates rose 5 percent`, as a fix, at 100% |
   | `5` → `five` | `0 rates rose .5 percent` | | no match | `rates rose .five percent` |

3. **Right-to-left words move on the monitor after they're shown.**
   - *Input:* no clauses are needed. Play `0 שלום לכם, אנחנו כאן.` in a window that's 1,400 pixels wide.
   - *Right:* each word stays where it appeared. README.md says that a word is shown "in a place that no later
     word affects".
   - *Seen:* each new word pushes the earlier ones along. The first word is at x = 261, 320, 409 and then 460. The
     comma jumps from one side of its word to the other, and the full stop is drawn beside the sentence's first
     word. The list also draws a Hebrew clause with its arrow pointing from the replacement to what's heard.

4. **Taking the markup out of a cue makes words that weren't heard.** Each of these is one cue's text.

   | Clause | Cue | Right | Seen |
   |-|-|-|-|
   | the town's | `In seven<br>oaks today`, in SRT | `In Sevenoaks today`, as with a plain line break | `In sevenoaks today`, with no match |
   | none | `<ruby>東京<rt>とうきょう</rt></ruby> です`, in WebVTT | `東京 です`, since `<rt>` holds just the reading | `東京とうきょう です`, and 50.0% against `東京 です` |

5. **Some capitals aren't ignored.** README.md says that matching ignores capitals, and so does the comparison
   where *A wrong capital is a mistake* is off, as it is in the last two rows.

   | Clause | Transcript | Copy | Right | Seen |
   |-|-|-|-|-|
   | `iz mir` → `İzmir` | `0 İz mir ve iz mir` | | `İzmir ve İzmir` | `İz mir ve İzmir` |
   | `bar` → `Bar`, *Never before* "için" | `0 bar İÇİN bar için` | | no match | `Bar İÇİN bar için` |
   | none | `0 izmir` | `İzmir` | 100% | 0.0% |
   | none | `0 die Straße ist` | `DIE STRASSE IST` | 100% | 66.7% |

### For the owner to decide

I saw each of these. README.md allows them or leaves them open, but they could hurt a user.

- **Should Delete ask first?** It doesn't, and says "Undo brings it back". But a reload, or any change in another
  tab, such as switching a clause off, empties Undo. The program's transcript and copy are then gone for good.
- **Should WebVTT's own times for words be used?** A 4 s cue with `In <00:00.300>seven <00:03.600>oaks today` has
  its words spaced evenly. At a limit of 1 s it's reported as fixed, at 100%, though the real gap is 3.3 s.
- **A clause can do harm with no new mistake.** The town's clause turns `0 seven oaks fell down` into
  `Sevenoaks fell down`. Against `Seven oaks fell down`, that's only *Still wrong*, since the capital was missing,
  while accuracy falls from 75% to 50%. A recognizer that writes no capitals meets this at a sentence's start.
- **A condition that has a comma is split.** *Never after* `10,000` becomes "10" and "000", and doesn't stop the
  clause. Double quotes keep it whole, but nothing says so. The comma 、 doesn't split, so `を、が` is one entry.
- **Some transcripts are misread, and not refused.** Lines such as `[00:00.000 --> 00:02.000] In seven` show the
  arrow and the end time as words, and `0.3 0.6 seven` shows `0.6`. Words on an SRT cue's line of times are dropped.
- **Should `>>` begin a new speaker's sentence?** It's a word. With `um` removed, `>> Um, so we left` shows
  `>> so we left`, with no capital.
- **An abbreviation after a hyphen ends its sentence.** `deal` → `Deal`, *Never after* "non-U.S.", still changes
  `0 a non-U.S. deal was`. The listed `St` isn't seen in `Minneapolis-St.` either.
- **Write clause can offer half a pair of quotes,** as `the “Weald` for `the “Weald”`, and drops the apostrophe of
  `’em`. Both then score 100%.
- **Turkish capitals follow English rules.** With `şey` removed, `0 Şey, insanlar geldi` shows `Insanlar`, and not
  `İnsanlar`. The clause for `ıı` misses `Iı`.
- **Words that look the same can differ:** with a non-breaking or soft hyphen, with ʼ or ‘ as the apostrophe inside
  a word, or with the ligature ﬁ. Each is a miss against the plain spelling.
- **A copy of just a part gets no warning.** With the first of three hours corrected, word accuracy is 0.0%.
- **Long work is slow to type in.** Each key in the clause editor took 0.8 s with ten programs of an hour. With
  three hours and a hundred clauses, a key took 0.5 s and Save took 11 s. If the copy was all in capitals, they
  took 2.5 s and 39 s.
- **A killed browser loses its last saves,** as README.md says. A clause that was saved 1 s before was gone, with
  no notice. One that was saved 8 s before was kept.
- **A long word is cut off on a phone's monitor,** as a web address of 52 characters was after 34.
