import ../algebra/rounding { Rounding }
import ../checking/attempt { read_attempt }
import ../checking/fault { Fault }
import ../solver
import ./complaint { Complaint }
import ./diagnosis { Diagnosis }
import ./formula { Formula, RoundedFormula }

pub view OwnLine() {
  <section id="own-line" class="paper own-line" tabindex="-1">
    if not solver.work.is_at_end() {
      <AttemptForm/>
    } else if solver.work.steps.size > 1 {
      <div class="finish">
        <h2>"That’s the answer"</h2>
        <button on.click={start_over()}>"Work it yourself from the start"</button>
      </div>
    } else {
      <h2>"That’s already an answer, so there’s nothing to do"</h2>
    }
  </section>
}

fn start_over() {
  solver.go_to(0)
  Window.focus("attempt")
}

fn check() {
  solver.check_attempt()
  if solver.feedback is not none { Window.scroll_into_view("own-line") }
}

view AttemptForm() {
  is_rounded_right = solver.feedback is some(:rounded(found)) and found.is_right()

  <h2>"Or write line {solver.work.position + 2} yourself"</h2>
  <form class="entry" on.submit={check()}>
    <input
      id="attempt"
      aria-label="Your next line"
      placeholder="Your next line"
      aria-invalid={solver.feedback is not none and not is_rounded_right}
      autocomplete="off"
      autocapitalize="off"
      spellcheck="false"
      value={solver.attempt}
      on.focus={solver.pause()}
      on.input={solver.type_attempt(value)}
    />
    <button disabled={solver.attempt.is_blank()}>"Check"</button>
  </form>
  match solver.feedback {
    some(:several_steps) => <p class="held-back" role="alert">"Write one step at a time."</p>
    some(:unreadable(reason)) => <div role="alert">
      <Complaint text={solver.attempt} reason={reason}/>
    </div>
    some(:faulty(found)) => <div class="feedback" role="alert">
      <Contrast found={found}/><Diagnosis fault={found}/>
    </div>
    some(:rounded(found)) => <div class="feedback" role="alert">
      <Preview/><RoundingResult found={found}/>
    </div>
    none => <Preview/>
  }
}

// A half-typed line usually can't be read, and that's no reason to complain yet.
view Preview() {
  attempt = read_attempt(solver.attempt, solver.work.problem().letter) catch _ { return }

  match attempt {
    :several_steps => {}
    :rounded(answer) => <div class="preview">
      <small>"Reads as"</small><RoundedFormula answer={answer}/>
    </div>
    :step(written) => <div class="preview">
      <small>"Reads as"</small><Formula links={written.links}/>
    </div>
  }
}

view RoundingResult(found: Rounding) {
  <p class="rounding" class.right={found.is_right()}>
    if found.is_right() {
      <strong>"Rounded correctly. "</strong>
      "The working has only exact lines, so it stays as it was."
    } else {
      <strong>"Rounded wrongly. "</strong>{found.explanation()}
    }
  </p>
}

view Contrast(found: Fault) {
  <div class="contrast">
    <small>"The line before"</small>
    <Formula links={[found.before]} highlights={found.slip?.before else []}/>
    <small>"Not accepted"</small>
    <Formula links={found.after.links} highlights={found.highlights()}/>
  </div>
}
