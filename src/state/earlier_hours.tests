// Opens what an earlier release saved.
import system { FakeDisk }
import server/rules
import server/saved_state_disk

with Fs, Disk, FileInfo, FileControl = FakeDisk.new()

// A store's state can't be generic, so each release has its own.
type StateV2 { readings: Readings = store.Table(), hours: store.Table<Int, HourV2> = store.Table() }
type StateV3 { readings: Readings = store.Table(), hours: store.Table<Int, HourV3> = store.Table() }

StateV2 is store.Tables
StateV3 is store.Tables

StateV2 is saved_state.Stored {
  fn rules(_before: StateV2, _after: StateV2, edit _tx: saved_state.Tx) {}
}

StateV3 is saved_state.Stored {
  fn rules(_before: StateV3, _after: StateV3, edit _tx: saved_state.Tx) {}
}

const database_v2 = saved_state.Database<StateV2>.new()
const database_v3 = saved_state.Database<StateV3>.new()

// Fills an earlier release's tables with the readings, and has every hour settled.
fn fill<H: Copy + Owned + store.Row>(
  edit saved: Readings,
  edit hours: store.Table<Int, H>,
  readings: [Reading],
  settled: H,
) {
  for Reading { sensor, sample } in readings { saved.put((sensor.name, sample.at), sample.value) }
  for hour in start..end by hour_size { hours.put(hour, settled) }
}

// What this release makes of the data folder.
fn summary_after_upgrade() -> Summary {
  with saved_state.Store = saved_state_disk.open_in(database, "data") {
    store.read_state(database.state(), state => state.summarize(start, end))
  }
}

test "a stuck meter isn't believed in what an earlier release saved and settled" {
  (stuck, stop) = (start + hour_size, start + 2 * hour_size)
  readings = steady(:flow, 12, start, stop)
    + steady(:supply_pipe, 40, start, stop)
    + steady(:return_pipe, 35, start, stop)
    + steady(:radiator_pipe, 40, start, stop)
    + steady(:electricity, 1380, start, stuck)
    + steady(:electricity, 0, stuck, stop)

  with saved_state.Store = saved_state_disk.open_in(database_v2, "data") {
    database_v2.change(rules.no_caller(), (state, _) => {
      fill(edit state.readings, edit state.hours, readings, HourV2 { summary: Summary {} })
    })
  }

  measured = summary_after_upgrade().tally.measured()
  expect measured.seconds == 3780 and measured.efficiency() == 3.15
}

test "stuck and moving weather are told apart in what an earlier release saved and settled" {
  (later, course) = each((5, summary.Course.steady(500)), (6, :moving))
  readings =
    steady(:outdoor, 5, start, start + hour_size) + steady(:outdoor, later, start + hour_size, end)

  with saved_state.Store = saved_state_disk.open_in(database_v3, "data") {
    database_v3.change(rules.no_caller(), (state, _) => {
      fill(edit state.readings, edit state.hours, readings, HourV3 { summary: Summary {} })
    })
  }

  expect summary_after_upgrade().outdoor_course == course
}
