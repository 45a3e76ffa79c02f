// The code of the refusal that a former officer gets, which the page has to tell from the others.
pub const handed_over = "handed_over"

// A stranger can't tell a trial from one that doesn't exist.
pub const no_such_trial = "That trial has been deleted, or you haven't joined it."
