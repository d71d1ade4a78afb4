// What's left of a repair once some of its changes are left out. They were only checked together,
// and one may have been making up for another, so those that are left are checked again.
import ./address { Address }
import ./change { kept_changes_agree }
import ./draft { Draft }
import ./repair { Obstacle, Repair, does_no_harm }
import ./usage { is_in_use }

pub type Plan = ready(Repair) | mends_nothing(Draft) | harmful(Draft, Obstacle)

// What the preview shows.
pub fn Plan.draft(self) -> Draft {
  claim if self is :ready(repair) { identical(result, repair.draft) }

  match self {
    :ready(repair) => repair.draft
    :mends_nothing(draft) | :harmful(draft, _) => draft
  }
}

// Nothing is searched for in place of the changes to these cells.
pub fn without(offer: Repair, left_out: Set<Address>) -> Plan {
  claim if left_out.is_empty() { result is :ready(repair) and identical(repair, offer) }
  claim identical(result.draft().before, offer.draft.before)
  claim result.draft().changes
    == offer.draft.changes.filter(change => not left_out.has(change.cell))

  // A cell that's left out is as it was, even if that's blank. Any other is as it was offered.
  claim every cell: Address {
    result.draft().after.theme.cell(cell)
      == if left_out.has(cell) {
        offer.draft.before.theme.cell(cell)
      } else {
        offer.draft.after.theme.cell(cell)
      }
  }

  // It's refused for the reason that's given, and never without one.
  claim match result {
    :ready(repair) => left_out.is_empty() or mends_a_pair(repair.draft)
    :mends_nothing(draft) => not mends_a_pair(draft)
    :harmful(draft, _) => not does_no_harm(draft)
  }

  if left_out.is_empty() { return :ready(offer) }

  draft =
    Draft(offer.draft.before, offer.draft.changes.filter(change => not left_out.has(change.cell)))
  proof kept_changes_agree(
    offer.draft.before.theme, offer.draft.changes, left_out, offer.draft.after.theme,
    draft.after.theme,
  )
  goal = draft.mended().first() else return :mends_nothing(draft)
  :ready(Repair(copy draft, goal) catch obstacle { return :harmful(draft, obstacle) })
}

spec fn mends_a_pair(draft: Draft) -> Bool {
  any cell: Address {
    is_in_use(draft.before.theme, cell)
      and draft.before.is_failing(cell)
      and draft.after.passes(cell)
  }
}
