import icons { Icon }
import widgets/tabs
import widgets/toasts
import widgets/tooltips
import ./views/clause_editor { ClauseEditor }
import ./views/clause_list { ClauseList }
import ./views/findings { Findings }
import ./views/hold_limit { HoldLimit }
import ./views/icon_button { IconButton }
import ./views/monitor { HoldBar, Monitor }
import ./views/program_tabs { ProgramTabs }
import ./views/scores { Scores }
import ./views/timeline { Timeline }
import ./views/transport { Transport }
import ./workbench

view Page() {
  <div class="page">
    <Masthead/>
    <main>
      <div class="program-bar"><ProgramTabs/></div>
      <tabs.Panel id="programs"><Replay/></tabs.Panel>
    </main>
    <aside><HoldLimit/><ClauseList/></aside>
    <ClauseEditor/>
    <toasts.ToastList/>
    <tooltips.Tooltips/>
  </div>
}

view Masthead() {
  <header class="masthead">
    <span class="logo"><Icon name={icons.captions}/></span>
    <hgroup>
      <h1>"Live Caption Correction Rules"</h1>
      <p>"Write a clause, replay the program, and see what it fixes, breaks and delays."</p>
    </hgroup>
    <div class="tools">
      <IconButton
        icon={icons.undo_2}
        label="Undo"
        disabled={not workbench.can_undo}
        on.click={workbench.undo()}
      />
      <IconButton
        icon={icons.redo_2}
        label="Redo"
        disabled={not workbench.can_redo}
        on.click={workbench.redo()}
      />
    </div>
  </header>
}

view Replay() {
  <section id="studio" class="studio dark" aria-label="Replay">
    <Monitor/>
    <HoldBar/>
    <Timeline/>
    <Transport/>
  </section>
  <Scores/>
  <Findings key={workbench.program.name}/>
}
