// A tab for each program, which warns if the clauses break something there.
import widgets/tabs
import ../player
import ../workbench

pub view ProgramTabs() {
  live names = workbench.programs.map(it => it.name)

  fn open(name: Str) {
    if name == workbench.program.name { return }
    workbench.choose(name)
    player.rewind()
  }

  <tabs.Tabs
    id="programs"
    aria-label="Programs"
    items={@names}
    selected={workbench.program.name}
    on.select={open(value)}
  >
    view label(name) {
      <span>{name}</span>
      at = @names.find(name) else return
      broken = workbench.reviews[at].tally.broken
      if broken > 0 {
        warning = broken.with_noun("new mistake", "new mistakes")
        <span class="badge danger" role="img" aria-label={warning} data-tip={warning}>
          {broken}
        </span>
      }
    }
  </tabs.Tabs>
}
