// The dialog in which a program gets its name, its timed transcript and its corrected copy.
import uploads { DropZone, FileButton }
import extra/code_view { CodeField, Mark }
import widgets/dialog
import widgets/toasts
import ../player
import ../rules/project { Program }
import ../rules/transcript
import ../rules/words
import ../workbench
import ./unsaved

var opened: Program? = none

// A program with no name is a new one.
pub fn open(program: Program) { @opened = program }

pub view ProgramEditor() {
  if @opened is some(original) { <Editor key={original.name} original={original}/> }
}

// The transcript's field would draw lines that end in CR as one.
fn editable(program: Program) -> Program {
  Program { ..program, transcript: transcript.with_line_feeds(program.transcript) }
}

view Editor(original: Program) {
  var draft = editable(original)

  live unchanged = editable(original)
  live former_name: Text? = if original.name.is_empty() { none } else { original.name }
  live name = words.tidy(@draft.name)
  live problem = workbench.problem_with(Program { ..@draft, name: @name }, @former_name)
  live guard = unsaved.guard(
    original,
    stored: workbench.program_named(original.name),
    title_of: it => it.name,
    is_changed: @draft != @unchanged,
    on.close: @opened = none,
  )

  action save() {
    skip if running

    if not await @guard.may_overwrite("Save") or @problem is not none { return }
    workbench.save_program(Program { ..@draft, name: @name }, @former_name)
    if @former_name is none or @draft.transcript != @unchanged.transcript { player.rewind() }
    @opened = none
  }

  action delete() {
    skip if running

    if not await @guard.may_overwrite("Delete") { return }
    workbench.remove_program(original.name)
    player.rewind()
    toasts.show("The program was deleted. Undo brings it back.")
    @opened = none
  }

  <dialog.AlertDialog class="editor" aria-labelledby="program-title" on.close={@guard.escape()}>
    <form on.submit={save()}>
      <h2 id="program-title">
        if @former_name is none { "New program" } else { "Edit program" }
      </h2>
      <div class="settings">
        <label>"Name" <input autofocus autocomplete="off" value={edit @draft.name}/></label>
        <label>
          <input type="checkbox" role="switch" checked={edit @draft.follows_sentences}/>
          "Follow its sentences"
        </label>
      </div>
      <div class="halves">
        <TranscriptField text={edit @draft.transcript} saved={@unchanged.transcript}/>
        <CopyField draft={edit @draft} saved={original.corrected}/>
      </div>
      <footer>
        if @former_name is not none and workbench.programs.size > 1 {
          <button type="button" class="ghost danger" on.click={delete()}>"Delete"</button>
        }
        <span class="problem" role="status">{@problem else ""}</span>
        <button type="button" on.click={@opened = none}>"Cancel"</button>
        <button class="primary" disabled={@problem is not none}>"Save"</button>
      </footer>
    </form>
  </dialog.AlertDialog>
}

view TranscriptField(edit text: Text, saved: Str) {
  live marks: List<Mark> = match transcript.first_fault(@text) {
    some(fault) => [
      Mark { line: fault.line, start: 0, end: transcript.lines_of(@text)[fault.line - 1].size },
    ]
    none => []
  }

  <Source title="Timed transcript" text={edit @text} saved={saved}>
    <CodeField aria-label="Timed transcript" value={edit @text} marks={@marks}/>
    <small class="muted">
      "Begin each line with a time, as in “0:04.5 good evening”. Its words come up to 0.35 s apart, "
      "so give each its own line for exact timing. SRT and WebVTT work too."
    </small>
  </Source>
}

view CopyField(edit draft: Program, saved: Str) {
  <Source title="Corrected copy" text={edit @draft.corrected} saved={saved}>
    <textarea
      aria-label="Corrected copy"
      placeholder="What the captions should have said"
      value={edit @draft.corrected}
    ></textarea>
    <div class="heading">
      <label>
        <input type="checkbox" checked={edit @draft.counts_capitals}/>"A wrong capital is a mistake"
      </label>
      if @draft.corrected.is_blank() and not @draft.transcript.is_blank() {
        <button
          type="button"
          class="small"
          on.click={@draft.corrected = transcript.without_times(@draft.transcript)}
        >
          "Start from the transcript"
        </button>
      }
    </div>
  </Source>
}

// A field whose text can also come from a file, which is chosen or dropped on it.
view Source(title: Str, edit text: Text, saved: Str, children: view()) {
  action load(files: List<File>) {
    restart if running

    file = files.first() else return
    loaded = await Files.read_text(file) else {
      toasts.show("That file isn’t UTF-8 text.", kind: :error)
      return
    }

    if @text.is_blank()
        or @text == saved
        or await dialog.confirm(
          "Replace your changes to the {title.lower_ascii()}?",
          accept: "Replace",
          decline: "Keep mine",
          is_destructive: true,
        ) {
      @text = transcript.with_line_feeds(loaded)
    }
  }

  <DropZone class="source" on.files={load(value)}>
    <div class="heading">
      <strong>{title}</strong>
      <FileButton
        class="small"
        aria-label="Open a file for the {title.lower_ascii()}"
        multiple={false}
        on.files={load(value)}
      >
        "Open a file"
      </FileButton>
    </div>
    children()
  </DropZone>
}
