// What's left of a repair once some of its changes are left out. They were only checked together,
// and one may have been making up for another, so those that are left are checked again.
import ./address { Address }
import ./repair { Draft, Obstacle, Repair }

pub type Plan = ready(Repair) | mends_nothing(Draft) | harmful(Draft, Obstacle)

// What the preview shows.
pub fn Plan.draft(self) -> Draft {
  match self {
    :ready(repair) => repair.draft()
    :mends_nothing(draft) | :harmful(draft, _) => draft
  }
}

// Nothing is searched for in place of the changes to these cells.
pub fn without(offer: Repair, left_out: Set<Address>) -> Plan {
  if left_out.is_empty() { return :ready(offer) }

  kept = offer.changes.filter(change => not left_out.has(change.cell))
  draft = Draft(offer.before, kept)
  goal = draft.mended().first() else return :mends_nothing(draft)
  :ready(Repair(offer.before, kept, goal) catch obstacle { return :harmful(draft, obstacle) })
}
