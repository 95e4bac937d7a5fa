type Act = write | clear | undo | show_sample

test "after any run of the buttons, Undo gathers all that was written, in order" (acts: List<Act>) {
  var cleared = Cleared(), field = "", written = List<Text>()
  for at, act in acts {
    match act {
      :write => {
        is_unwritten = field == "" or field == sample_homework
        field = if is_unwritten { "x = {at}" } else { "{field}\n\nx = {at}" }
        written.push("x = {at}")
      }
      :clear => cleared.clear(edit field)
      :undo => cleared.undo(edit field)
      :show_sample => cleared.show_sample(edit field)
    }
  }

  cleared.clear(edit field)
  while not cleared.is_empty() { cleared.undo(edit field) }
  expect field == written.join("\n\n")
}

test "blank text is neither kept, nor left under what comes back" {
  var cleared = Cleared(), field = " \n"
  cleared.clear(edit field)
  expect cleared.is_empty() and field == ""
  field = "x = 1"
  cleared.clear(edit field)
  field = " \n"
  cleared.undo(edit field)
  expect field == "x = 1"
}
