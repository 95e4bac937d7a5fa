// The state of the problem that's being solved.
import router
import ./algebra/chain { Chain }
import ./algebra/line { Line }
import ./algebra/rounding { Rounding }
import ./algebra/written { Written }
import ./checking/attempt { read_attempt }
import ./checking/fault { Fault, find_fault }
import ./examples { Example }
import ./method/working { Working }
import ./reading/reader { read_problem }
import ./reading/trouble { Unreadable }

const move_milliseconds = 1700.0
const reading_time = 1300ms

// What's in the problem's field, which only replaces the working when it's submitted.
pub var typed: Text = Example.brackets.typed
pub var unreadable: Unreadable? = none

pub var work = Working(first_problem())

// How far the current move's animation has got, from 0 to 1.
pub var progress = 1.0

// What's said of a line that doesn't join the working. Even a right rounding stays out, since it
// needn't have the same solutions.
pub type Feedback = several_steps | unreadable(Unreadable) | faulty(Fault) | rounded(Rounding)

// The line that the student is writing, and what Check made of it.
pub var attempt = ""
pub var feedback: Feedback? = none

fn first_problem() -> Line {
  read_problem(Example.brackets.typed) catch _ { panic("the examples can all be read") }
}

// The problem is kept in the address, so that it can be reloaded or sent to someone.
task open {
  if router.query("problem") is some(linked) { solve(linked) } else { next() }
}

pub action play() {
  restart if running

  if @work.is_at_end() { show(0) }
  while not @work.is_at_end() {
    await until not animate.running
    await sleep(reading_time)
    show(@work.position + 1)
  }
}

action animate() {
  restart if running

  if @work.position == 0 or Window.matches_media("(prefers-reduced-motion: reduce)") {
    @progress = 1.0
    return
  }

  @progress = 0.0
  start = await Window.next_frame()
  while @progress < 1.0 {
    now = await Window.next_frame()
    @progress = min((now - start) / move_milliseconds, 1.0)
  }
}

pub fn type_problem(text: Str) {
  @typed = text
  @unreadable = none
}

pub fn solve(text: Str) {
  type_problem(text)
  problem = read_problem(text) catch reason {
    @unreadable = reason
    return
  }

  resume_from(Chain([problem]))
  play()
}

pub fn resume_from(sound: Chain) {
  type_problem(sound.problem().text)
  router.replace("?problem={sound.problem().text}")
  @work = Working.resumed(sound)
  @attempt = ""
  go_to(@work.position)
}

pub fn go_to(position: Int) {
  pause()
  show(position)
}

fn show(position: Int) {
  @work.go_to(position)
  @feedback = none
  animate()
}

pub fn next() {
  if not @work.is_at_end() { go_to(@work.position + 1) }
}

pub fn back() { go_to(@work.position - 1) }

pub fn pause() { play.stop() }

pub fn type_attempt(text: Str) {
  pause()
  @attempt = text
  @feedback = none
}

pub fn check_attempt() {
  pause()
  offered = read_attempt(@attempt, @work.problem().letter) catch reason {
    @feedback = :unreadable(reason)
    return
  }

  match offered {
    :several_steps => @feedback = :several_steps
    :rounded(answer) => @feedback = :rounded(Rounding(@work.current().line, answer))
    :step(written) => offer_step(written)
  }
}

fn offer_step(written: Written) {
  if @work.write(written) {
    @attempt = ""
    go_to(@work.position)
  } else {
    @feedback = find_fault(@work.current().line, written).map(found => Feedback.faulty(found))
  }
}
