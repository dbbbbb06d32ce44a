// What the notebook saves.
import time { Date }
import server/saved_state
import server/store
import ./sensors { Hundredths, Reading, Sample, Sensor }

// What the owner changed in the heat pump's settings on one day.
pub data Note { text: Text }

pub type State {
  pub readonly notes: store.Table<Date, Note> = store.Table(),
  // Every reading, by its sensor's name and its second.
  readings: store.Table<(Text, Int), Hundredths, store.OnDisk> = store.Table(),
}

pub State is store.Tables

pub const database = saved_state.Database<State>.new()

pub State is saved_state.Stored {
  fn rules(_before: State, _after: State, edit _tx: saved_state.Tx) {}
}

// ## Readings

// A sensor has one reading a second at most, and the first to arrive is kept.
pub fn State.record(edit self, reading: Reading) {
  key: (Text, Int) = (reading.sensor.name, reading.sample.at)
  if @readings.has(key) { return }
  @readings.put(key, reading.sample.value)
}

pub fn State.latest(self, sensor: Sensor) -> Sample? {
  var newest_first = @readings.all().under(sensor.name).reversed()
  row = try newest_first.next()
  Sample { at: row.key().1, value: row.value() }
}

// ## Notes

// Returns false if the day has another note. Repeating a note is harmless, so it can be retried.
pub fn State.add_note(edit self, date: Date, text: Str) -> Bool {
  if @notes.get(date) is some(note) { return note.text == text }
  @notes.insert(date, Note { text })
  true
}

// Returns false if the day has no note.
pub fn State.forget_note(edit self, date: Date) -> Bool {
  if not @notes.has(date) { return false }
  @notes.remove(date)
  true
}
