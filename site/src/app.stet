import icons { Icon }
import site
import widgets/dialog
import widgets/shortcuts
import widgets/tabs
import widgets/toasts
import widgets/tooltips
import ./rules/project { Program }
import ./rules/transcript
import ./views/abbreviations_editor { AbbreviationsEditor }
import ./views/clause_editor { ClauseEditor }
import ./views/clause_list { ClauseList }
import ./views/damage_notice { DamageNotices }
import ./views/findings { Findings }
import ./views/help { Help }
import ./views/hold_limit { HoldLimit }
import ./views/icon_button { IconButton }
import ./views/monitor { HoldBar, Monitor }
import ./views/other_tab_notice { OtherTabNotice }
import ./views/program_editor { ProgramEditor }
import ./views/program_tabs { ProgramTabs }
import ./views/project_menu { ProjectMenu }
import ./views/scores { Scores }
import ./views/timeline { Timeline }
import ./views/transport { Transport }
import ./views/unsaved { AskBeforeLeaving }
import ./workbench

// The built site works from any folder.
const config = site.Config { base: "./" }

view Page() {
  var keys = shortcuts.Listener()

  <div
    class="page"
    on.keydown={if @keys.press(event, help.commands) is some(chosen) { help.run(chosen) }}
  >
    <Masthead/>
    <DamageNotices/>
    <OtherTabNotice/>
    <main>
      <div class="program-bar"><ProgramTabs/><ProgramButtons/></div>
      <tabs.Panel id="programs"><OpenProgram/></tabs.Panel>
    </main>
    <aside><HoldLimit/><ClauseList/></aside>
    <ClauseEditor/>
    <ProgramEditor/>
    <AbbreviationsEditor/>
    <Help/>
    if not workbench.saved.is_safe { <AskBeforeLeaving/> }
    <dialog.ConfirmDialog/>
    <toasts.ToastList/>
    <tooltips.Tooltips/>
  </div>
}

view Masthead() {
  <header class="masthead">
    <span class="logo"><Icon name={icons.captions}/></span>
    <hgroup>
      <h1>"Live Caption Correction Rules"</h1>
      <p>"Write a clause, replay the program, and see what it fixes, breaks and delays."</p>
    </hgroup>
    <div class="tools">
      <IconButton
        icon={icons.undo_2}
        label="Undo"
        disabled={not workbench.can_undo}
        on.click={workbench.undo()}
      />
      <IconButton
        icon={icons.redo_2}
        label="Redo"
        disabled={not workbench.can_redo}
        on.click={workbench.redo()}
      />
      <IconButton icon={icons.circle_help} label="How it works" on.click={help.run(:help)}/>
      <ProjectMenu/>
    </div>
  </header>
}

view ProgramButtons() {
  <button
    class="ghost small"
    aria-label="Edit program"
    on.click={program_editor.open(workbench.program)}
  >
    <Icon name={icons.file_pen}/><span class="wide-only">"Edit program"</span>
  </button>
  <button class="ghost small" aria-label="New program" on.click={program_editor.open(Program {})}>
    <Icon name={icons.plus}/><span class="wide-only">"New program"</span>
  </button>
}

view OpenProgram() {
  if workbench.recording.heard.is_empty() {
    if transcript.first_fault(workbench.program.transcript) is some(fault) {
      <Missing offer="Edit the transcript">
        "The transcript can’t be read. {fault.message()}"
      </Missing>
    } else {
      <Missing offer="Add a transcript">"This program has no words to replay yet."</Missing>
    }
    return
  }

  <section id="studio" class="studio dark" aria-label="Replay">
    <Monitor/>
    <HoldBar/>
    <Timeline/>
    <Transport/>
  </section>
  <Scores/>
  if workbench.recording.corrected.is_empty() {
    <Missing offer="Add a corrected copy">
      "Fixes and new mistakes are found by comparing with a corrected copy."
    </Missing>
  } else {
    <Findings key={workbench.program.name}/>
  }
}

view Missing(offer: Str, children: view()) {
  <div class="panel empty">
    <p>children()</p>
    <button on.click={program_editor.open(workbench.program)}>{offer}</button>
  </div>
}
