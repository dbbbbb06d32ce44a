// Counts the compressor's starts, and picks out the needless ones.
import ./modes { Mode }

// A pause of this many seconds is a proper rest.
const min_rest = 15 * 60

// The sensors disagree for a moment when the compressor starts or stops. So what a run was for is
// judged by most of its first or last seconds, up to this many.
const window = 3 * 60

// How many seconds before a stretch of time can affect its count.
pub const history = window + min_rest + window

pub data Starts { all: Int = 0, needless: Int = 0 }

// `seconds` has each second's mode, for `history` seconds before a stretch and then for the
// stretch. A start is counted when its window ends, so that stretches that follow each other count
// it once.
pub fn count(seconds: [Mode?]) -> Starts {
  require seconds.size >= history
  claim 0 <= result.needless <= result.all
  claim result.all
    == range_list(history, seconds.size).count(at => judge(seconds[at - history..at]) is not none)
  claim result.needless
    == range_list(history, seconds.size).count(at => judge(seconds[at - history..at]) == :needless)

  var starts = Starts {}
  for judged in history..seconds.size {
    start = judge(seconds[judged - history..judged]) else continue
    starts.all += 1
    if start is :needless { starts.needless += 1 }
  }

  starts
}

pub type Start = needed | needless

// Returns the start whose window ends with these seconds, if there is one.
pub fn judge(seconds: [Mode?]) -> Start? {
  require seconds.size == history
  claim if result is not none { seconds[history - window - 1] == :standby }

  start = history - window
  if seconds[start - 1] != :standby or not is_running(seconds[start]) { return none }
  if is_needless(seconds[..start], seconds[start..]) { :needless } else { :needed }
}

fn is_running(mode: Mode?) -> Bool { mode is some(:heating | :hot_water | :defrost) }

// A pause to defrost or to turn to the tank has a reason, and so may one with unknown seconds.
fn is_needless(before: [Mode?], after: [Mode?]) -> Bool {
  last_run = before.find_last_where(mode => mode != :standby) else return false
  if before.size - 1 - last_run >= min_rest { return false }
  ending = before[..last_run + 1].last_items(window).reversed()
  is_mostly_heating(ending) and is_mostly_heating(after)
}

// Looks only as far as the compressor keeps running.
fn is_mostly_heating(seconds: [Mode?]) -> Bool {
  size = seconds.find_where(mode => not is_running(mode)) else seconds.size
  2 * seconds[..size].count(mode => mode == :heating) > size
}
