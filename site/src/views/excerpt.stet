import unicode
import ../rules/comma
import ../rules/review { Finding, Recording }

const context_words = 2

// A finding among the heard words around it, with any that were replaced struck out, and so too a
// comma that they took.
pub view Excerpt(finding: Finding, recording: Recording) {
  before = recording.quote(finding.from - context_words, finding.from)

  <span class="excerpt tone-{finding.verdict.name}">
    if finding.took_comma {
      kept = comma.without_comma(before)
      {kept}<del>{before[kept.size..]}</del>" "
    } else {
      "{before} "
    }
    if finding.heard != finding.shown { <del>{abridged(finding.heard)}</del>" " }
    if not finding.shown.is_empty() {
      <mark>{abridged(finding.shown)}</mark>" "
    } else if finding.heard.is_empty() {
      <mark>"(not heard)"</mark>" "
    }
    {recording.quote(finding.to, finding.to + context_words)}
  </span>
}

// A finding can be pages long if the corrected copy leaves out part of the program.
pub fn abridged(text: Str) -> Text { unicode.truncate(text, 90) }
