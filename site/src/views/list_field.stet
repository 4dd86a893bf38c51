// A field for a list of words or phrases.
import unicode
import widgets/combobox { MultiSelect, Option }

// What's typed here joins the entries only on Enter, a comma or leaving the field. Until then,
// `on.unentered` says whether there's any that could be lost.
pub view ListField(
  entries: [Text],
  on.change: List<Option>,
  on.unentered: Bool,
  on.escape,
  ...MultiSelect,
) {
  var typed = ""
  var is_keying = false
  var edited_entry: Text? = none

  fn is_new(text: Str) -> Bool { not text.is_blank() and not entries.has(unicode.trim(text)) }

  fn hear(text: Str) {
    // Text that wasn't keyed in is an entry that has been put back in the field to be edited.
    if not @is_keying { @edited_entry = entries.first_where(entry => entry == text) }

    @is_keying = false
    @typed = text
    on.unentered(is_new(text))
  }

  // MultiSelect would drop an edit on Escape, so this enters it first, and lets the editor ask.
  fn escape() {
    if @edited_entry is none or not is_new(@typed) { return }
    new_text: Text = unicode.trim(@typed)
    on.change(options(entries.map(it => if it == @edited_entry { new_text } else { it })))
    on.escape()
  }

  <MultiSelect
    allows_custom={true}
    options={[]}
    chosen={options(entries)}
    on.search={hear(value)}
    on.change={
      @edited_entry = none
      on.change(value)
    }
    on.keydown.escape={escape()}
    on.beforeinput={@is_keying = true}
    on.keyup={@is_keying = false}
    ...
  />
}

fn options(texts: [Text]) -> List<Option> { texts.map(text => Option { value: text, label: text }) }
