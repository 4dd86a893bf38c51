# Live Caption Correction Rules

Speech recognition keeps hearing "Sevenoaks" as "seven oaks". On this page a captioner writes clauses
that put such words right, replays a timed transcript through them, and sees what they fix, what they
break and how long they delay words. It runs in the browser with no server, and keeps your work there.

It's written in Stet, whose pages are experimental, and has been tried only in Chromium.

    stet run --watch    # serves the page, and prints its address
    stet prove          # proves the claims
    stet test           # runs the tests
    stet release        # writes the site to site/dist

## Using it

- **Play** the sample. The bar under the captions says which words are held, and for which clause. On
  the timeline, a word's thread leans further the longer it waited.
- **Work through the findings.** *Write clause* starts a clause from a miss. As you type, it's tried on
  every program, and a new mistake offers the exceptions that would keep the clause away from it.
- **Choose the hold limit** under a chart of what each limit would fix and break.
- **Add a program** of your own. Its transcript is SRT, WebVTT, or lines such as `0:04.5 good evening`.
  Words that share a cue or a line are spaced evenly, so their delays are estimates. For exact delays,
  give each word its own time.
- **Project** saves everything as a file, or starts afresh. Press `?` for the keys.

## The rules

These are proved for any transcript, clauses and limit, in
[captioner.stet](site/src/rules/captioner.stet) and [matching.stet](site/src/rules/matching.stet).

- **A word that has been shown is never changed.** The captioner only adds to what it has shown, and
  deals with each heard word once, in order.
- **No word is held longer than the limit.**
- **The longest completed match wins.** A better match that fits the transcript is lost only when the
  limit runs out, and no choice depends on a word that came later.
- **Replacement text is never fed back.** Matches and their conditions see only the heard words.
- However short the limit, **a clause never replaces words where its conditions turn out not to hold.**

It's also proved that a program gets just the clauses that are switched on and meant for it, and that
a stretch is called a fix just when it was heard wrong and shown right, and a new mistake just when
it's the other way round. Choosing which stretches to compare is only tested.

**Word accuracy counts exactly the fewest changes that make the corrected copy.** A word that's replaced,
added or removed counts one. That count is proved for any two lists of words, in
[edits.stet](site/src/rules/edits.stet). Making those lists, and the percentage, are only tested.

The proofs are about calls that return, and don't rule out a panic. These are only tested:

- reading transcripts and project files, turning a clause's text into a pattern, and the handling of
  capitals and punctuation;
- that each word is shown as early as it can be, which is compared with a slow model on generated input;
- lining captions up with the corrected copy, as the next section describes. Its first two rules are
  compared with a slow model on generated input;
- every other count, and every delay and percentage;
- all that the page draws, and its controls. Page tests read back its figures, lists and drawings.

## How the findings are lined up

- Where no clause matches, the findings follow a lining-up with the fewest changes. Wrong words that are
  left side by side are one finding.
- If every such lining-up of the captions pairs a replacement, word for word, with the same run of words
  in the copy, that replacement is never *Still wrong*.
- A fix or a new mistake is reported though its neighbors are wrong, even if it would take fewer changes
  to write over it. So the findings around a replacement can ask for more changes than word accuracy
  counts. But a removal in the middle of wrong words is part of their finding, unless the copy has the
  words that it removed. And where a replacement and an untouched word are in the copy in the opposite
  order, only one of them is paired.
- Where linings-up tie, any fixed choice will do, and word accuracy is the same for them all. The page
  goes from the start, and keeps pairing words, or keeps changing them, for as long as that costs no
  more. It prefers removing a word to adding one, and adding to replacing.

## What the brief left open

- The longest match is the one that replaces the most words, not counting its conditions. In a tie, the
  clause that's higher in the list wins, and is waited for.
- A clause with a *Never before* condition isn't complete until what follows has been heard. If the
  limit comes first, the clause doesn't apply. So a pause can cost a fix, but can't defeat an exception.
- A word that arrives exactly at the limit is in time. Nothing waits after a transcript's last word.
- Matching ignores capitals and the punctuation around words, even a full stop. A replacement is shown
  as it was typed, inside the outer punctuation of the words that it replaces. An empty one removes
  them, with their punctuation.
- The comparison ignores that punctuation too, and each program says whether capitals count. Word accuracy
  is 100%, less the fewest changes as a share of the corrected copy's words, and stops at 0%.
- A clause goes on naming a program that has been deleted, and doesn't spread to the others.

With an hour's transcript and a hundred clauses, playback is smooth, but saving a clause takes a second
or two, since the chart replays the program at every limit. Lining up takes time in proportion to a
program's length times its mistakes, so it's slower for several hours, or for a copy of just a part.

## The code

site/src/rules has the rules, with no vars or views. workbench.stet and player.stet have the state, and
site/src/views draws it.

The page uses Stet's look, data_table, sortable, code_view, undo, uploads, icons, dialog, toasts, tabs,
menus, tooltips, shortcuts and MultiSelect. It leaves three parts that might have fitted:

- diff_view compares two texts, but a verdict needs three: heard, shown and corrected.
- zoomable pans a whole picture, but the timeline follows the playhead and draws just the words near it.
- panes fill a frame of fixed size, but this page scrolls, and folds into one column on a phone.
