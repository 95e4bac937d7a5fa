import ../reading/trouble { Unreadable }

// Says why a text can't be read, and points at the place unless that's all of it.
pub view Complaint(text: Str, reason: Unreadable) {
  (from, to) = (reason.span.from, reason.span.to)

  <div class="complaint">
    if to - from < text.size {
      <code>{text[..from]}<mark>{text[from..to]}</mark>{text[to..]}</code>
    }
    <p>{reason.trouble.message()}</p>
  </div>
}
