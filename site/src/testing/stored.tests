// Helpers that write and read the browser's two slots of saved times.
import json
import test_tabs { BrowserTab }
import ../address { Series }
import ../kinds { Kind }
import ../records { DeepRecords, Records }

// Players' browsers hold text like this, so these two pin the stored form. They're 14.2 seconds in
// thicket 1, and a dry climb of 27.6 in Deep 1.
pub const riverbank_sample = `{"best_ticks":[[1,1704]]}`
pub const deep_sample = `{"best_ticks":[[[1,"dry"],3312]]}`

expect text_of([(1, 1704)]) == riverbank_sample
expect deep_text_of([(1, :dry, 3312)]) == deep_sample

table slot_of(series: Series) -> Str {
  :riverbank => "records"
  :deep      => "deep_records"
}

// Each time is a thicket's number, and ticks.
pub fn text_of(times: [(Int, Int)]) -> Text {
  json.encode(Records { best_ticks: Map.of(times, time => time) })
}

fn deep_text_of(times: [(Int, Kind, Int)]) -> Text {
  best_ticks = Map.of(times, ((number, kind, ticks)) => ((number, kind), ticks))
  json.encode(DeepRecords { best_ticks })
}

// The page hears of this as another tab's save.
pub fn store_text(tab: BrowserTab, series: Series, text: Str) {
  tab.store(:local, slot_of(series), text)
}

pub fn store_times(tab: BrowserTab, times: [(Int, Int)]) {
  store_text(tab, :riverbank, text_of(times))
}

pub fn store_deep_times(tab: BrowserTab, times: [(Int, Kind, Int)]) {
  store_text(tab, :deep, deep_text_of(times))
}

// This is none if the slot has never been written.
pub fn stored_text(tab: BrowserTab, series: Series) -> Text? { tab.stored(:local, slot_of(series)) }

// The wet, dry and mixed bests that are saved for Deep 1.
pub fn deep_1_bests(tab: BrowserTab) -> List<Int?> {
  saved = stored_text(tab, :deep)
    .map(text => json.decode<DeepRecords>(text) catch _ { panic("unreadable") })
  Kind.all.map(kind => (saved else DeepRecords {}).best_ticks.get((1, kind)))
}
