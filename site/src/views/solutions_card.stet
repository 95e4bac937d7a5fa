import ../algebra/line { Line }
import ../solver
import ./number_line { NumberLines }

pub view SolutionsCard() {
  line = solver.work.current().line

  <section class="paper">
    <h2>"The solutions"</h2>
    if solver.feedback is some(:faulty(found)) {
      <NumberLines
        line={line}
        title="The line before"
        faulty={found.culprit()}
        faulty_title={if found.is_only_in_ends() { "Your line’s ends" } else { "Your line" }}
      />
    } else {
      <NumberLines line={line} title="The same on every line"/>
      <p class="remark">{meaning(line)}</p>
    }
  </section>
}

fn meaning(line: Line) -> Text {
  match line.solutions {
    :no_solution => "Nothing is marked, since no number makes it true."
    :every_number => "The whole line is marked, since any number makes it true."
    :bounded(bound) => {
      value = bound.value.written()
      ray = "Every number {bound.relation.words} {value} works."
      match bound.relation {
        :equal => "Just one number works."
        :less | :greater => "{ray} The hollow dot leaves {value} out."
        :at_most | :at_least => "{ray} The solid dot counts {value} in."
      }
    }
  }
}
