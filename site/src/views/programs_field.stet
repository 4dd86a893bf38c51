// The field for a clause's programs. It looks and acts like a ListField, but only Enter, a pasted
// line's end or leaving the field ends a name, since names can have commas.
import text_search
import unicode
import widgets/combobox { Listbox }
import ../rules/project
import ../workbench

const field_id = "clause-programs"

// A name that's typed and not picked is kept too, or the clause would be saved for every program.
pub view ProgramsField(edit programs: List<Text>, on.unentered: Bool) {
  var typed = ""

  // An entry that has been put back in the field. It's still chosen until its new text is entered.
  var edited_entry: Text? = none

  live names = workbench.programs.map(it => it.name)
  live chips = @programs.filter(name => name != @edited_entry)
  live offered =
    @names.filter(name => not @chips.has(name) and text_search.contains(name, unicode.trim(@typed)))
  live list = combobox.choices(@offered, on.pick: enter(value))
  live is_new = not @typed.is_blank() and not @programs.has(unicode.trim(@typed))

  fn set_text(text: Str) {
    @typed = text
    on.unentered(@is_new)
  }

  fn clear() {
    @edited_entry = none
    @list.close()
    set_text("")
  }

  // As in the other fields, an entry may be in double quotes, unless they're a name's own.
  fn name_for(entry: Str) -> Text {
    if @programs.has(entry) { return entry }
    is_known = @names.any(name => text_search.contains(name, entry))
    project.name_meant(if is_known { entry } else { unquoted(entry) else entry }, @names)
  }

  fn enter(text: Str) {
    entries = unicode.split_where(text, ends_name).filter(entry => not entry.is_blank())
    meant = entries.map(entry => name_for(unicode.trim(entry)))
    at = @programs.find_where(name => name == @edited_entry) else @programs.size
    @programs = Set.of(@chips[..at] + meant + @chips[at..]).keys()
    clear()
  }

  fn edit_entry(name: Text) {
    @edited_entry = name
    set_text(name)
    Window.focus(field_id)
  }

  fn remove(name: Text) {
    @programs.retain(other => other != name)
    Window.focus(field_id)
  }

  // The field itself comes after the last chip.
  fn focus_chip(at: Int) {
    if at >= @chips.size {
      Window.focus(field_id)
    } else {
      Window.focus("clause-program-{max(at, 0)}")
    }
  }

  // Escape goes on to the editor if there's new text to lose, and the editor asks.
  fn press(key: KeyEvent) {
    if @list.press(key) { return }
    match key.key {
      "Enter" if not @typed.is_blank() or @edited_entry is not none => enter(copy @typed)
      "Escape" if @edited_entry is not none and not @is_new => clear()
      "ArrowLeft" if @typed.is_empty() => focus_chip(@chips.size - 1)
      "Backspace" if @typed.is_empty() and not key.repeat => {
        enter("")
        edit_entry(@programs.last() else return)
      }
      else => return
    }

    key.prevent_default()
  }

  <label for={field_id}>"Only in"</label>
  <div class="multi-select">
    for at, name in @chips key name {
      <span
        class="chip"
        on.keydown.left={focus_chip(at - 1)}
        on.keydown.right={focus_chip(at + 1)}
        on.keydown.backspace={remove(name)}
        on.keydown.delete={remove(name)}
      >
        <button type="button" class="plain" tabindex="-1" on.click={edit_entry(name)}>
          {name}
          if not @names.has(name) { " (no such program)" }
        </button>
        <button
          type="button"
          id="clause-program-{at}"
          class="plain chip-remove"
          tabindex="-1"
          aria-label="Remove: {name}"
          on.click={remove(name)}
        >
          "×"
        </button>
      </span>
    }
    <input
      id={field_id}
      role="combobox"
      autocomplete="off"
      placeholder={if @programs.is_empty() { "every program" } else { "" }}
      value={@typed}
      aria-autocomplete="list"
      aria-expanded={@list.is_showing}
      aria-controls={@list.id}
      aria-activedescendant={@list.active_id}
      on.input={
        set_text(value)
        @list.start_over()
      }
      on.paste={
        if event.text.chars.any(ends_name) {
          event.prevent_default()
          (start, end) = event.selection else (@typed.size, @typed.size)
          enter(@typed[..start] + event.text + @typed[end..])
        }
      }
      on.click={@list.open()}
      on.keydown={press(event)}
      on.blur={enter(copy @typed)}
    />
    <Listbox list={@list}>
      view row(name) { {name} }
    </Listbox>
  </div>
}

fn ends_name(char: Char) -> Bool { char is '\n' | '\r' | '\t' }

fn unquoted(text: Str) -> Str? {
  inside = try (try text.strip_prefix("\"")).strip_suffix("\"")
  if inside.is_blank() { none } else { inside }
}
