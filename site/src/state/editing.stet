// Which tier the form shows. The sketch may be in another.
import ../rules/tiers { widths_in_use }
import ./cursor
import ./form
import ./work

var wanted = 0

// Undo, a link or another tab may take the wanted tier away.
pub live position = min(@wanted, work.design.tiers.size - 1)

pub fn choose(next: Int) {
  form.finish()
  @wanted = next
  (from, _) = widths_in_use(work.design, next) else return
  cursor.go_to(if cursor.tier == next { cursor.screen } else { from })
}
