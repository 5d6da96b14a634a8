// The fancier's own records, which this browser keeps for the next visit.
import json { Json }
import storage
import ./input/sheet { Sheet }

pub data Pasted { records: Text = "", loft: Text = "", sheet: Sheet = Sheet {} }
pub Pasted is Json

live slot = storage.slot("pasted", Pasted {})
pub live pasted = @slot.value

pub fn keep(newer: Pasted) { @slot.set(newer) }
