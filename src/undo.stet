// What's saved of a CUT or a JOB, so that it can be taken back.
import server/store
import ./geometry { Rect }
import ./panel { Label, Panel }
import ./protocol { RequestId }

// A panel as it was when a plan took it.
pub data Taken { label: Label, panel: Panel }

// A new label, the number of the panel that it's planned from, and where it lies on that panel.
pub data Remainder { label: Label, origin: Label, place: Rect }

// The panels are in the order that the plan took them.
pub data SavedPlan { taken: List<Taken>, remainders: List<Remainder>, is_undone: Bool = false }

pub type Plans = store.Table<RequestId, SavedPlan, store.OnDisk>
