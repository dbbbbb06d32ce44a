// The hours that earlier releases saved, newest first. Each summarized by rules that have since
// changed, so every upgrade throws the summary away, and the hour is summarized again.
part of state

// These didn't say whether the outdoor temperature moved.
data HourV3 { summary: Summary? }

HourV3 is store.Row {
  version = 3
  fn upgrade(take _old: HourV2) -> HourV3 { HourV3 { summary: none } }
}

// These believed every reading of 0 W.
data HourV2 { summary: Summary? }

HourV2 is store.Row {
  version = 2
  fn upgrade(take _old: HourV1) -> HourV2 { HourV2 { summary: none } }
}

// These were summarized without the earliest pipe readings that could affect them.
type HourV1 = stale | settled(Summary)

HourV1 is store.Row
