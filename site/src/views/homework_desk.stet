import storage
import extra/code_view
import ../algebra/chain { Chain }
import ../checking/splitting { split_problems }
import ../clearing { Cleared }
import ../examples { sample_homework }
import ./report { Report }

const max_lines = 200
const max_rows = 500

live saved = storage.slot<Text>("homework", sample_homework, on.outside_change: catch_up())
var text: Text = @saved.value

fn catch_up() { @text = @saved.value }

task save {
  restart on @text

  // Saving what came from another tab could overwrite what has been typed there since.
  if @text != @saved.value { @saved.set(@text) }
}

var cleared = Cleared()

fn clear() {
  @cleared.clear(edit @text)
  Window.focus("homework")
}

fn undo_clear() {
  @cleared.undo(edit @text)
  Window.focus("homework")
}

pub view HomeworkDesk(on.resume: Chain) {
  <div class="desk homework">
    <section class="paper sheet">
      <header>
        <h2>"Your working"</h2>
        if not @cleared.is_empty() {
          <button class="small" on.click={undo_clear()}>"Undo"</button>
        }
        if @text.is_blank() {
          <button class="small" on.click={@cleared.show_sample(edit @text)}>"Show a sample"</button>
        } else {
          <button class="small" on.click={clear()}>"Clear"</button>
        }
      </header>
      <code_view.CodeField id="homework" aria-label="Homework" value={edit @text}/>
      <p class="remark">
        "Paste the problem, then each step on its own line. Start another problem with Q2, Q3 and so on. "
        "An answer can also be “no solution” or “every number”."
      </p>
      <p class="remark">
        "A step may run on, as in 2x = 7 − 3 = 4, or go on from = on the next line. Steps may share a line, "
        "with => or “so” between them. Notes such as “(take 3)” are shown but not checked. "
        "Number parts 1a), 1(a), (ii) or a."
      </p>
      <p class="remark">
        "Write a rounded answer as x ≈ 0.33 or x = 1/3 ≈ 0.33. You can type ~ for ≈."
      </p>
    </section>
    <div class="pile"><Reports on.resume={on.resume(value)}/></div>
  </div>
}

view Reports(on.resume: Chain) {
  if @text.lines().size > max_lines {
    <p class="paper" role="alert">"That’s more than {max_lines} lines. Paste a part at a time."</p>
    return
  }

  problems = split_problems(@text)

  if problems.sum(problem => problem.rows.size) > max_rows {
    <p class="paper" role="alert">
      "That’s more than {max_rows} steps and notes. Paste a part at a time."
    </p>
    return
  }

  if problems.is_empty() {
    <p class="paper empty">"Your lines will be checked here as you type."</p>
  }
  for index, problem in problems key index {
    <Report problem={problem} on.resume={on.resume(value)}/>
  }
}
