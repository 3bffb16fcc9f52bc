// The page beside the room. Each stage has its own, and they're all the same size.
import extra/tui { Frame }
import ./floor_plan
import ./paint

pub const columns = 32
pub const rows = floor_plan.rows

// A page with nothing on it but its border and its title.
pub fn blank(title: Str) -> Frame { paint.boxed(title, columns, rows) }
