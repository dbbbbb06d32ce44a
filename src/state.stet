// What the notebook saves. The readings are the record, and corrections are applied as they're
// read. The parts in state/ have the methods, in a file for each table.
part state/readings, state/hours, state/corrections, state/notes
part state/earlier_hours, state/terms, proofs/state

import time { Date }
import server/saved_state
import server/store
import ./alignment { Timeline }
import ./calendar { Span }
import ./calibration { Differences }
import ./correcting { Correction }
import ./figures
import ./modes { Threshold }
import ./restarts
import ./sensors { Hundredths, Reading, Sample, Sensor }
import ./summary { Summary }

// Every reading, by its sensor's name and its second.
type Readings = store.Table<(Text, Int), Hundredths, store.OnDisk>

// The corrections that are in force, by their numbers.
type Corrections = store.Table<Int, Correction>

pub type State {
  pub readonly notes: store.Table<Date, Note> = store.Table(),
  readings: Readings = store.Table(),
  // Every hour that a reading may affect, by its first second.
  hours: store.Table<Int, Hour> = store.Table(),
  pub readonly threshold: Threshold = 200,
  pub readonly corrections: Corrections = store.Table(),
  // This counts the removed ones too, so that no number is used again.
  corrections_made: Int = 0,
}

pub State is store.Tables

pub const database = saved_state.Database<State>.new()

pub State is saved_state.Stored {
  fn rules(before: State, after: State, edit tx: saved_state.Tx) {
    readings_are_kept = after.readings.all_old_rows(before.readings, _ => false)
    kept_readings = tx.keeps_rule("a saved reading is never changed or removed", readings_are_kept)
    proved require kept_readings

    if not tx.skips_proof {
      // No change leaves an hour's summary out of date.
      proved require if before.is_valid() { after.is_valid() }

      // No correction's number is used again.
      proved require after.corrections_made >= before.corrections_made
    }
  }
}
