import ../examples { Example }
import ../solver
import ./complaint { Complaint }

pub view ProblemForm() {
  <form on.submit={solver.solve(copy solver.typed)}>
    <div class="entry">
      <input
        aria-label="Equation or inequality"
        placeholder="Type an equation or inequality"
        aria-invalid={solver.unreadable is not none}
        autocomplete="off"
        autocapitalize="off"
        spellcheck="false"
        value={solver.typed}
        on.input={solver.type_problem(value)}
      />
      <button class="primary">"Solve"</button>
    </div>
    if solver.unreadable is some(reason) {
      <div role="alert"><Complaint text={solver.typed} reason={reason}/></div>
    }
    <div class="examples" role="group" aria-label="Examples">
      <span class="muted">"Type your own, or try"</span>
      for example in Example.all {
        <button type="button" class="small" on.click={solver.solve(example.typed)}>
          {example.title}
        </button>
      }
    </div>
  </form>
}
