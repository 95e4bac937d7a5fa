import ../checking/fault { Fault, trial }

pub view Diagnosis(fault: Fault) {
  (hint, x) = (fault.hint(), fault.counterexample)

  <div class="diagnosis">
    <p class="advice"><strong>"{hint.title}. "</strong>{hint.advice}</p>
    <p class="remark">
      "Try {fault.before.letter} = {x.written()}. "
      "The line before {trial(fault.before, x)}. This line {trial(fault.after, x)}."
    </p>
  </div>
}
