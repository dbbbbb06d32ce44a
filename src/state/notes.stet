// The owner's notes on changes to the settings.
part of state

// What the owner changed in the heat pump's settings on one day.
pub data Note { text: Text }

// Returns false if the day has another note. Repeating a note is harmless, so it can be retried.
pub fn State.add_note(edit self, date: Date, text: Str) -> Bool {
  claim result == (@notes.row(date)?.text == text)
  claim result or (old @notes).row(date) is not none

  // No note is overwritten.
  claim every day: Date {
    if (old @notes).row(day) is some(note) { @notes.row(day) == note }
  }

  if @notes.get(date) is some(note) { return note.text == text }
  @notes.insert(date, Note { text })
  true
}

// Returns false if the day has no note.
pub fn State.forget_note(edit self, date: Date) -> Bool {
  claim every day: Date {
    @notes.row(day) == if day == date { none } else { (old @notes).row(day) }
  }

  if not @notes.has(date) { return false }
  @notes.remove(date)
  true
}
