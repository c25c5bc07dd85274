// Why a well-formed request wasn't carried out. The terminal gets the case's name, which README.md
// explains.
pub type Refusal =
  | no_fit
  | short
  | try_again
  | id_reused
  | no_such_panel
  | no_such_job
  | no_such_step
  | undone
  | no_such_plan
  | too_late
  | full

// Claims only name the cases, so this keeps a rename from changing the protocol.
expect Refusal.all.map(reason => Text(reason.name)) == [
  "no_fit", "short", "try_again", "id_reused", "no_such_panel", "no_such_job", "no_such_step",
  "undone", "no_such_plan", "too_late", "full",
]
