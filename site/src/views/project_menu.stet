// Opens the project's abbreviations, saves it as a file, and replaces it with another.
import browser
import icons { Icon }
import uploads { FileButton }
import widgets/dialog
import widgets/menus { Menu, MenuItem }
import widgets/toasts
import ../player
import ../rules/project { Project }
import ../rules/sample
import ../workbench
import ./abbreviations_editor

pub view ProjectMenu() {
  <FileButton
    class="ghost"
    aria-label="Open a project"
    accept=".json"
    multiple={false}
    on.files={open(value)}
  >
    <Icon name={icons.folder_open}/><span class="wide-only">"Open"</span>
  </FileButton>
  <Menu class="ghost" aria-label="Project">
    view label() {
      <span class="wide-only">"Project"</span><Icon name={icons.chevron_down}/>
    }
    <MenuItem on.click={abbreviations_editor.open()}>"Abbreviations"</MenuItem>
    <MenuItem on.click={Files.download(File([workbench.file_text()], "caption-rules.json"))}>
      "Save as a file"
    </MenuItem>
    <MenuItem on.click={switch_to(Project.blank())}>"Start an empty project"</MenuItem>
    <MenuItem on.click={switch_to(sample.kent)}>"Restore the sample"</MenuItem>
  </Menu>
}

action open(files: List<File>) {
  restart if running

  file = files.first() else return
  if await Files.read_text(file) is some(text) and Project.read(text) is some(work) {
    switch_to(work)
  } else {
    toasts.show("That isn’t a project file. To add a transcript, choose New program.", kind: :error)
  }
}

// Undo doesn't outlast a reload, so this asks before it replaces anyone's own work.
action switch_to(work: Project) {
  skip if running

  if workbench.is_sample
      or await dialog.confirm(
        "Replace your programs and clauses?",
        accept: "Replace",
        is_destructive: true,
      ) {
    workbench.change_to(work)
    player.rewind()
  }
}
