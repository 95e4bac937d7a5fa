import icons { Icon }
import ../algebra/chain { Chain }
import ../algebra/expression { Span }
import ../checking/homework { Row, Verdict, first_fault, mark }
import ../checking/labels { unclear_label }
import ../checking/splitting { PastedProblem }
import ../drawing/typeset { Mark, set_links, set_rounded, shared_column }
import ./complaint { Complaint }
import ./diagnosis { Diagnosis }
import ./formula { Formula, RoundedFormula }
import ./number_line { NumberLines }

// One problem of the homework, marked.
pub view Report(problem: PastedProblem, on.resume: Chain) {
  live marking = mark(problem)
  live rows = @marking.rows
  live outcome = @marking.verdict()
  live fault_index = first_fault(@rows)
  live sound = @marking.sound_lines()
  live column = shared_column(@rows.filter_map(marks_of))

  <section class="paper report">
    if headline(@outcome) is some(heading) {
      <header>
        <h2
          aria-live="polite"
          class.wrong={@outcome is :faulty_at(_) | :unreadable_at(_)}
          class.right={@outcome is :solved}
        >
          {heading}
        </h2>
        if not (@outcome is :solved | :false_check_at(_)) and @sound is some(sound) {
          <button class="small" on.click={on.resume(sound)}>
            "Go on from the last good line"<Icon name={icons.arrow_right}/>
          </button>
        }
      </header>
    }
    <ol class.long={@column is none}>
      for index, row in @rows key index {
        <li>
          <span class="count">{row.source.number}</span>
          if row.formula() is some(written) {
            <span class="written">
              <Formula
                links={written.links}
                column={@column}
                highlights={highlights(@rows, index)}
              />
            </span>
          } else if row.rounded_answer() is some(answer) {
            <span class="written"><RoundedFormula answer={answer} column={@column}/></span>
          }
          if not row.source.notes.is_empty() { <Notes notes={row.source.notes}/> }
          <Remarks row={row} is_after_fault={index > (@fault_index else index)}/>
        </li>
      }
    </ol>
  </section>
}

view Notes(notes: [Text]) {
  <span class="notes">
    for index, note in notes key index { <span class="note">{note}</span> }
  </span>
}

view Remarks(row: Row, is_after_fault: Bool) {
  match row.finding {
    :problem(_) => <span class="finding">"The problem"</span>
    :problem_again(_) => <span class="finding">"The problem again"</span>
    :note => <span class="finding">"Note"</span>
    :not_checked(_) | :rounded_not_checked(_) => <span class="finding">"Not checked"</span>
    :follows(_) if is_after_fault => <span class="finding">"Follows, but after a fault"</span>
    :follows(_) => <span class="finding right"><Icon name={icons.check}/>"Follows"</span>
    :rounded(rounding) if rounding.is_right() => <span
      class="finding"
      class.right={not is_after_fault}
    >
      if not is_after_fault { <Icon name={icons.check}/> }
      "Rounded correctly"
    </span>
    :rounded(rounding) => {
      <span class="finding wrong"><Icon name={icons.x}/>"Rounded wrongly"</span>
      <p class="why remark">{rounding.explanation()}</p>
    }
    :check(check) if check.is_true() => <span class="finding right">
      <Icon name={icons.check}/>"Check: true"
    </span>
    :check(check) => {
      <span class="finding wrong"><Icon name={icons.x}/>"Check: false"</span>
      <p class="why remark">"This comes to {check.worked_out()}."</p>
    }
    :unreadable(reason) => <div class="unread">
      <Complaint text={row.quoted()} reason={unclear_label(row.quoted()) else reason}/>
    </div>
    :faulty(found) => {
      <span class="finding wrong"><Icon name={icons.x}/>"Doesn’t follow"</span>
      <div class="why">
        <Diagnosis fault={found}/>
        <div class="lines">
          <NumberLines
            line={found.before}
            title="The line before"
            faulty={found.culprit()}
            faulty_title={if found.is_only_in_ends() { "This line’s ends" } else { "This line" }}
          />
        </div>
      </div>
    }
  }
}

fn marks_of(row: Row) -> List<Mark>? {
  if row.rounded_answer() is some(answer) { return set_rounded(answer) }
  set_links((try row.formula()).links)
}

fn headline(outcome: Verdict) -> Text? {
  match outcome {
    :faulty_at(number) => "The first faulty line is line {number}"
    :unreadable_at(number) => "Line {number} can’t be checked"
    :only_notes => none
    :not_started => "There’s no working to check yet"
    :unfinished => "Right so far, but not finished"
    :false_check_at(number) => "Every step is right, but the check on line {number} is false"
    :solved => "Every line is right"
  }
}

// A slip is pointed out both in the faulty line and in the one that it was made from.
fn highlights(rows: [Row], index: Int) -> List<Span> {
  if rows[index].finding is :faulty(own) { return own.highlights() }
  written = rows[index].step() else return []
  next = rows[index + 1..].first_where(row => row.step() is not none) else return []
  :faulty(below) = next.finding else return []
  (below.slip?.before else []).map(part => written.place_of(part))
}
