import site
import ./views/notebook { Notebook }
import ./views/problem_form { ProblemForm }

const config = site.Config { base: "./" }

view Page() {
  <main class="page">
    <header><h1>"Equations " <em>"Line by Line"</em></h1></header>
    <ProblemForm/>
    <Notebook/>
  </main>
}
