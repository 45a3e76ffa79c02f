// The code of the refusal that a former officer gets, which the page has to tell from the others.
pub const handed_over = "handed_over"
