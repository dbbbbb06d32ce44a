import system { FakeDisk }
import server/saved_state
import server/saved_state_disk
import ./house

with Fs, Disk, FileInfo, FileControl = FakeDisk.new()

test "hours that have ended are settled in the background" {
  with saved_state.Store = saved_state_disk.open_in(database, "data") {
    readings = house.readings(calendar.now() - 5 * 3600, [(:heating, 3 * 60)])
    database.change(rules.no_caller(), (state, _) => {
      for reading in readings { expect state.record(reading) }
    })

    expect not database.state().hours_to_settle(calendar.now()).is_empty()
    tasks.cancel_when(() => keep_settled(), () => { _ = tasks.sleep(90s) })
    expect database.state().hours_to_settle(calendar.now()).is_empty()
  }
}
