// What's kept in the browser from one visit to the next.
import json { Json }
import storage

data Records { best: Size = 0 }
Records is Json

live records = storage.slot("records", Records {})

pub live best = @records.value.best

// Returns true if this catch is better than any before it, in any tab.
pub fn record_catch(earned: Size) -> Bool {
  @records.change(it => {
    is_best = earned > it.best
    it.best = max(it.best, earned)
    is_best
  })
}
