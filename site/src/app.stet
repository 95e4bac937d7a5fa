import site
import ./solver
import ./views/notebook { Notebook }
import ./views/own_line { OwnLine }
import ./views/problem_form { ProblemForm }
import ./views/solutions_card { SolutionsCard }
import ./views/stage { Stage }

const config = site.Config { base: "./" }

view Page() {
  <main class="page" on.keydown={step_by_key(event)}>
    <header><h1>"Equations " <em>"Line by Line"</em></h1></header>
    <ProblemForm/>
    <div class="desk">
      <div class="pile"><Stage/><OwnLine/></div>
      <div class="pile"><SolutionsCard/><Notebook/></div>
    </div>
  </main>
}

fn step_by_key(event: KeyEvent) {
  if event.in_text_field or event.alt or event.ctrl or event.meta { return }
  if event.key == "ArrowRight" { solver.next() }
  if event.key == "ArrowLeft" { solver.back() }
}
