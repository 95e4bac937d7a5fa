// What a student has typed in "Your next line".
import ../algebra/rounding { RoundedAnswer }
import ../algebra/written { Written }
import ../reading/reader { read_rounded, read_step }
import ./rows { has_several_rows }

pub type Attempt = several_steps | rounded(RoundedAnswer) | step(Written)

// Fails with Unreadable.
pub fn read_attempt(text: Str, letter: Char) -> Attempt {
  if has_several_rows(text) { return :several_steps }
  if read_rounded(text, letter) is some(answer) { return :rounded(answer) }
  :step(read_step(text, letter))
}
