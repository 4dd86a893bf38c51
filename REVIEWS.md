# Reviews

## 2027-01-08, at 183394f

**Tried:** some forty transcripts and copies in the page, with odd punctuation, other scripts, SRT and WebVTT;
the gaps that README.md names; two tabs, full storage, Undo, and keys pressed in an editor; and 20,000 generated
programs with the comma option on and off. Those gave no panic, no word held past the limit, and no other match,
total or accuracy with the option. In Chromium, opening a project and saving a clause among a hundred took 14 s
for an hour's program, 43 s for three hours, and 28 s for ten of an hour each, with the test's own setup. I
didn't kill a browser or try a phone.

No proved claim failed, and I found no bug in the comma option. Below, the limit is 2 s, and "the town's clause"
is `seven oaks` → `Sevenoaks`.

### Bugs, worst first

1. **After a save fails in one tab, that tab erases what another tab saves.**
   - *Input:* open the sample in tabs A and B, with the storage nearly full (5,230,000 characters under another
     key, in Chromium). In A, add a program with a 20,000-character copy. A says that it couldn't be saved. In B,
     replace Evening News's corrected copy with `an hour of corrections`, which fits and is stored. In A, press Undo.
   - *Right:* B's copy is kept, or A asks first. B was told of no fault, and A never touched that program.
   - *Seen:* the sample's old copy is back in storage and in B, with no question, and B's Undo is disabled. The
     corrections are gone. Once there's room again, switching a clause off in A does the same.

2. **Many common punctuation marks are taken as part of their word.** README.md says that matching and the
   comparison ignore the punctuation around words, and it lists no exceptions.

   | Clause | Transcript | Copy | Right | Seen |
   |-|-|-|-|-|
   | none | `0 यह दिल्ली है` | `यह दिल्ली है।` | 100% | 66.7%, one miss |
   | none | `0 نعم كيف حالك` | `نعم، كيف حالك؟` | 100% | 33.3%, two misses |
   | none | `0 他 说 你好 再见` | `他 说： 你好； （再见）` | 100% | 25.0%, one miss |
   | `橋` → `箸` | `0 これ は 「橋」 です。` | | `「箸」` | no match |
   | the town's | `0 „Er sagte ‚seven oaks‘ heute“` | | `‚Sevenoaks‘` | no match |
   | the town's, *Never before* "fell" | `0 ‹Then seven oaks fell› today` | | no match | `‹Then Sevenoaks fell› today` |

3. **A corrected copy with one bad cue has all its times and numbers compared as words.**
   - *Input:* the town's clause, the transcript `0 In seven oaks today`, and this copy, whose second cue ends
     before it starts:

         1
         00:00:00,000 --> 00:00:01,000
         In Sevenoaks

         2
         00:00:02,000 --> 00:00:01,900
         today

   - *Right:* 100%, as with `00:00:02,900`, since README.md says that an SRT copy's times aren't compared. Or else
     the page names the line, as it does for a transcript.
   - *Seen:* 27.3%, with both cues' numbers and times as misses, and nothing to say which cue is at fault.

4. **An editor doesn't ask if another tab has renamed its program, or deleted its clause.**
   - *Input:* in the sample, choose *Edit program* in tabs A and B. In B, rename it to `News at Six` and save. In
     A, change anything and save.
   - *Right:* A asks. README.md says that Save and Delete do if another tab has changed that clause or program.
   - *Seen:* no question, and a fourth program, Evening News, which has A's changes and doesn't get the clause
     for `seven oaks`. If A presses Delete instead, it says "The program was deleted", and all three are still
     there. Saving a clause that B has deleted brings it back unasked, at the end of the list.

5. **A cue whose text is just a number is lost, if a line with only a space comes before it.** Automatic captions
   are often laid out that way.
   - *Input:* the transcript
     `WEBVTT\n\n00:00.000 --> 00:02.000\n \nit was\n\n00:02.000 --> 00:03.000\n \n1987\n\n00:03.000 --> 00:04.000\n \nI think\n`,
     where `\n` is a line break.
   - *Right:* `it was 1987 I think`. In WebVTT only an empty line ends a cue, and the other two cues are read so.
   - *Seen:* `it was I think`, and the report says that `1987` wasn't heard.

6. **Unseen direction marks make the same word a different one.**
   - *Input:* the cue `0 --> 2` with the text U+200F `שלום לכם`, and that same text as the copy. Or the town's
     clause, and a cue with `seven oaks` between U+202B and U+202C.
   - *Right:* 100% for the first, since the two texts are the same, and `Sevenoaks` for the second.
   - *Seen:* 50.0%, with a miss that says `שלום` should be `שלום`. The clause doesn't match.

### For the owner to decide

I saw each of these. README.md allows them or leaves them open, but they could hurt a user.

- **Should a longer match beat one that starts earlier?** With `near seven` → `near 7` and `seven oaks wheeled` →
  `Sevenoaks Weald`, `0 near seven oaks wheeled` shows `near 7 oaks wheeled`. Only matches that start at the
  same word compete.
- **Should marks with no space after them part two words?** The town's clause, against the copy
  `In Sevenoaks—and beyond`, is *Still wrong* on `0 In seven oaks and beyond`, at 33.3%. `fell...and` and `fell--`
  get past *Never before* "fell", and `um` isn't removed from `-Um, no`.
- **The question can still be lost** where `um` takes the comma. `0 Is it the boys', um? Yes` shows
  `Is it the boys' Yes`. If `um?` comes after the limit, the ticket's own example still shows `Is it, Yes`.
- **The advice ignores commas.** With the option on, Garden Hour offers *Use 0.0 s*, which brings back `they need,`.
- **A removal can leave half a pair of quotes.** With the option, `0 He said, "Um, no."` shows `He said no."`.
- **A clause can join two sentences.** `I scream` → `ice cream` turns `So do I. Scream louder` into
  `So do ice cream louder`. The town's clause matches across a new speaker's `–`, which isn't a hyphen, and across
  the lines `We had seven.` and `. . . oaks fell`.
- **Write clause drops an abbreviation's last stop.** For `you ess` against `U.S.` it offers `U.S`, which then
  scores 100%.
- **Times in a copy are guessed at.** A copy with the lines `1,000 came` and `2,500 left` scores 0% against the
  same words. A timed copy that has lost its first line and gained an untimed one has its times compared as words.
- **Some subtitle files gain words.** Rolling captions that repeat each line are read with every repeat. In an SRT
  file with no blank lines, each cue's number after the first is shown.
- **Lines can go unseen.** Of 16 words on a line that starts at the same time as the next, the first 11 never
  reach the monitor.
- **A new program gets the clauses of a deleted one** with its name.
