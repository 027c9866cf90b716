// Which tier the form shows, and the adding and removing of tiers. The sketch may be in another.
import widgets/toasts
import ../rules/conflicts { explain }
import ../rules/design { Design, most_tiers }
import ../rules/tiers { widths_in_use, with_tier_from, without_tier }
import ./cursor
import ./form
import ./work

var wanted = 0

// Undo, a link or another tab may take the wanted tier away.
pub live position = min(@wanted, work.design.tiers.size - 1)

pub fn choose(next: Int) {
  form.finish()
  @wanted = next
  (from, _) = widths_in_use(work.design, next) else return
  cursor.go_to(if cursor.tier == next { cursor.screen } else { from })
}

pub fn add_tier() {
  (start, here) = (cursor.screen, cursor.tier)
  next = with_tier_from(work.design, start) catch reason {
    return refuse(match reason {
      :too_many => "There are already {most_tiers} tiers, which is the most that a design can have."
      :already_starts =>
        "Tier {here + 1} already starts at {start} px. Move the sketch to where the new one should."
    })
  }

  form.reshape(:tier_added(here + 1), next)
  @wanted = here + 1
}

pub fn remove_tier(unwanted: Int) {
  next = without_tier(work.design, unwanted)
  if next.conflict() is some(conflict) {
    return refuse(
      "Tier {unwanted + 1} can't give its widths to tier {unwanted}. {explain(conflict, next)}"
    )
  }

  form.reshape(:tier_removed(unwanted), Design(next))
  @wanted = unwanted - 1
}

fn refuse(reason: Str) { toasts.show(reason, kind: :warning, duration: 10s) }
