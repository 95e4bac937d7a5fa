import icons { Icon }
import ../algebra/chain { Chain }
import ../algebra/expression { Span }
import ../checking/homework { Row, Verdict, first_fault, mark }
import ../checking/labels { unclear_label }
import ../checking/pasted { PastedLine }
import ../drawing/typeset { shared_column }
import ./complaint { Complaint }
import ./diagnosis { Diagnosis }
import ./formula { Formula }
import ./number_line { NumberLines }

// One problem of the homework, marked.
pub view Report(lines: List<PastedLine>, on.resume: Chain) {
  live marking = mark(lines)
  live rows = @marking.rows
  live outcome = @marking.verdict()
  live fault_index = first_fault(@rows)
  live sound = @marking.sound_lines()
  live column = shared_column(@rows.filter_map(row => row.line()))

  <section class="paper report">
    <header>
      <h2
        aria-live="polite"
        class.wrong={@outcome is :faulty_at(_) | :unreadable_at(_)}
        class.right={@outcome is :solved}
      >
        {headline(@outcome)}
      </h2>
      if @outcome != :solved and @sound is some(sound) {
        <button class="small" on.click={on.resume(sound)}>
          "Go on from the last good line"<Icon name={icons.arrow_right}/>
        </button>
      }
    </header>
    <ol class.long={@column is none}>
      for index, row in @rows key index {
        <li>
          <span class="count">{row.source.number}</span>
          if row.line() is some(written) {
            <span class="written">
              <Formula line={written} column={@column} highlights={highlights(@rows, index)}/>
            </span>
          }
          <Remarks row={row} is_after_fault={index > (@fault_index else index)}/>
        </li>
      }
    </ol>
  </section>
}

view Remarks(row: Row, is_after_fault: Bool) {
  match row.finding {
    :problem(_) => <span class="finding">"The problem"</span>
    :follows(_) if is_after_fault => <span class="finding">"Follows, but after a fault"</span>
    :follows(_) => <span class="finding right"><Icon name={icons.check}/>"Follows"</span>
    :unreadable(reason) => <div class="unread">
      <Complaint text={row.source.text} reason={unclear_label(row.source.text) else reason}/>
    </div>
    :faulty(found) => {
      <span class="finding wrong"><Icon name={icons.x}/>"Doesn’t follow"</span>
      <div class="why">
        <Diagnosis fault={found}/>
        <div class="lines">
          <NumberLines
            line={found.before}
            title="The line before"
            faulty={found.after}
            faulty_title="This line"
          />
        </div>
      </div>
    }
  }
}

fn headline(outcome: Verdict) -> Text {
  match outcome {
    :faulty_at(number) => "The first faulty line is line {number}"
    :unreadable_at(number) => "Line {number} can’t be checked"
    :not_started => "There’s no working to check yet"
    :unfinished => "Right so far, but not finished"
    :solved => "Every line is right"
  }
}

// A slip is pointed out both in the faulty line and in the one that it was made from.
fn highlights(rows: [Row], index: Int) -> List<Span> {
  if rows[index].finding is :faulty(own) { return own.slip?.after else [] }
  next = rows[index + 1..].first_where(row => not (row.finding is :unreadable(_))) else return []
  if next.finding is :faulty(below) { below.slip?.before else [] } else { [] }
}
