// What Clear, Undo and "Show a sample" do to the homework's field.
import ./examples { sample_homework }

// The texts of the student's own that have been cleared, with the latest last.
pub type Cleared { texts: List<Text> = [] }

pub fn Cleared.new() -> Cleared { Cleared {} }

pub fn Cleared.is_empty(self) -> Bool { @texts.is_empty() }

pub fn Cleared.clear(edit self, edit field: Text) {
  claim loses_nothing(old self, old field, self, field)

  if is_own(field) { @texts.push(field) }
  field = ""
}

pub fn Cleared.show_sample(edit self, edit field: Text) {
  claim loses_nothing(old self, old field, self, field)

  @clear(edit field)
  field = sample_homework
}

pub fn Cleared.undo(edit self, edit field: Text) {
  claim loses_nothing(old self, old field, self, field)
  claim if (old @texts).last() is some(latest) {
    field.starts_with(latest) and @texts + [latest] == old @texts
  }

  latest = @texts.pop() else return
  field = if is_own(field) { "{latest}\n\n{field}" } else { latest }
}

fn is_own(text: Str) -> Bool { not text.is_blank() and text != sample_homework }

// All that the student wrote, in the field or cleared from it, is still in one place or the other.
spec fn loses_nothing(before: Cleared, old_field: Str, after: Cleared, field: Str) -> Bool {
  (old_field.is_blank() or old_field == sample_homework or is_held(old_field, after, field))
    and every text in before.texts { is_held(text, after, field) }
}

spec fn is_held(text: Str, cleared: Cleared, field: Str) -> Bool {
  cleared.texts.has(text) or field.starts_with(text) or field.ends_with(text)
}
