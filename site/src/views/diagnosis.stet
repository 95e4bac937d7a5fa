import ../checking/fault { Fault, trial }

pub view Diagnosis(fault: Fault) {
  (hint, x) = (fault.hint(), fault.counterexample)

  <div class="diagnosis">
    <p class="advice"><strong>"{hint.title}. "</strong>{hint.advice}</p>
    <p class="remark">
      "Try {fault.before.letter} = {x.written()}. "
      "The line before {trial([fault.before], x)}. This line {trial(fault.after.links, x)}."
      if fault.is_only_in_ends() {
        " But joining its first and last sides {trial([fault.after.ends], x)}."
      }
    </p>
  </div>
}
