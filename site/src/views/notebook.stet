import ../drawing/typeset { set_line, shared_column }
import ../solver
import ./formula { Formula }

// The lines that are still to come show only their moves' names, so as not to give them away.
pub view Notebook() {
  live column = shared_column(solver.work.steps.map(it => set_line(it.line)))

  <section class="paper">
    <h2>"The working"</h2>
    <ol class="notebook" class.long={@column is none}>
      for index, step in solver.work.steps key index {
        is_ahead = index > solver.work.position
        <li>
          <button
            class="plain"
            class.ahead={is_ahead}
            aria-current={if index == solver.work.position { "step" } else { none }}
            on.click={solver.go_to(index)}
          >
            <span class="count">{index + 1}</span>
            <span class="written">
              if is_ahead {
                <span class="blank"></span>
              } else {
                <Formula links={[step.line]} column={@column}/>
              }
            </span>
            <span class="name by-{step.author.name}">{step.name}</span>
          </button>
        </li>
      }
    </ol>
  </section>
}
