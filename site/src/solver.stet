// The state of the problem that's being solved.
import ./algebra/line { Line }
import ./examples { Example }
import ./method/working { Working }
import ./reading/reader { read_problem }
import ./reading/trouble { Unreadable }

// What's in the problem's field, which only replaces the working when it's submitted.
pub var typed: Text = Example.brackets.typed
pub var unreadable: Unreadable? = none

pub var work = Working(first_problem())

fn first_problem() -> Line {
  read_problem(Example.brackets.typed) catch _ { panic("the examples can all be read") }
}

pub fn type_problem(text: Str) {
  @typed = text
  @unreadable = none
}

pub fn solve(text: Str) {
  type_problem(text)
  problem = read_problem(text) catch reason {
    @unreadable = reason
    return
  }

  @work = Working(problem)
}

pub fn go_to(position: Int) { @work.go_to(position) }
