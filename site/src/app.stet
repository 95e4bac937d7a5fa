import site
import widgets/tabs
import ./algebra/chain { Chain }
import ./solver
import ./views/homework_desk { HomeworkDesk }
import ./views/notebook { Notebook }
import ./views/own_line { OwnLine }
import ./views/problem_form { ProblemForm }
import ./views/solutions_card { SolutionsCard }
import ./views/stage { Stage }

const config = site.Config { base: "./" }

table Mode | title: Str {
  solving  | "Solve a problem"
  checking | "Check homework"
}

var mode = Mode.solving

view Page() {
  <main class="page" on.keydown={step_by_key(event)}>
    <header>
      <h1>"Equations " <em>"Line by Line"</em></h1>
      <tabs.Tabs
        id="modes"
        aria-label="What to do"
        items={Mode.all}
        selected={@mode}
        on.select={switch_to(value)}
      >
        view label(choice) { {choice.title} }
      </tabs.Tabs>
    </header>
    <tabs.Panel id="modes" class="pile">
      match @mode {
        :solving => <SolvingDesk/>
        :checking => <HomeworkDesk on.resume={resume(value)}/>
      }
    </tabs.Panel>
  </main>
}

view SolvingDesk() {
  <ProblemForm/>
  <div class="desk">
    <div class="pile"><Stage/><OwnLine/></div>
    <div class="pile"><SolutionsCard/><Notebook/></div>
  </div>
}

fn switch_to(chosen: Mode) {
  solver.pause()
  @mode = chosen
}

fn resume(sound: Chain) {
  solver.resume_from(sound)
  @mode = :solving
  Window.scroll("html", 0, 0)
  Window.focus("attempt")
}

fn step_by_key(event: KeyEvent) {
  if @mode != :solving or event.in_text_field or event.alt or event.ctrl or event.meta { return }

  // The tabs have their own use for the arrow keys, and so has a picture that scrolls.
  if not Window.find("[role=tab]:focus, .squared:focus", "").is_empty() { return }
  if event.key == "ArrowRight" { solver.next() }
  if event.key == "ArrowLeft" { solver.back() }
}
