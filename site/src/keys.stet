// Every key that the page has in the browser's storage.

// They all begin with this.
pub const prefix = "raffles"

// Each save of a grid goes under this, followed by "GRADE/NUMBER/STAMP".
pub const record_prefix = "raffles/"

pub const last_opened = "raffles.last_opened"

// The first text that had damage. A second goes under "raffles.unread.2", and so on.
pub const unread = "raffles.unread"

// Earlier pages kept all their grids in one text, under this.
pub const old_shelf = "raffles"
