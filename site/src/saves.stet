// Keeps the best times in the browser. Each series has its own slot, so nothing that happens in one
// can touch the other's times.
import storage
import ./address { Address }
import ./records { Bests, DeepRecords, Records, deep_key, note, riverbank_key }
import ./stage { Stage }

live riverbank = storage.slot("records", Records {})
live deep = storage.slot("deep_records", DeepRecords {})

pub live bests = Bests { riverbank: @riverbank.value, deep: @deep.value }

pub fn save_time(thicket: Address, finished: Stage) {
  // The sister's time is never saved as the player's, and nor is that of an unfinished climb.
  proved require finished.mode == :playing and finished.shown.outcome() == :home

  (number, climb) = (thicket.number, finished.shown)
  match thicket.series {
    :riverbank => @riverbank.change(it => note(edit it.best_ticks, riverbank_key, number, climb))
    :deep => @deep.change(it => note(edit it.best_ticks, deep_key, number, climb))
  }
}
