// Whether this is a double click's second press, or a later one. Stet drops that if it lands on
// another control. But a button that removes something stays where it is, for the next in line, so
// that it keeps the focus, and then has to ignore the press itself.
pub fn is_repeat(click: PointerEvent) -> Bool { click.click_count > 1 }
