// The margin around a screen, and the widths of window at which parts of one come and go.

// A blank column on each side of the window.
pub const margin = (1, 0)

// In a narrower window, the race's hint about Tab would crowd out the clock.
pub const min_width_for_tab_hint = 70

// In a narrower window, the race's chart would crowd out the warnings.
pub const min_width_for_chart = 72

// In a narrower window, the report's results would crowd out the verdicts beside them, so they take
// the passage's place.
pub const min_width_for_passage = 72

// A view is told only the columns inside the margin, and the limits above are for the whole window.
pub fn window_width(columns: Size) -> Int { columns + 2 * margin.0 }
