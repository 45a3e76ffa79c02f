// A trial is designed as a draft, and is open while trainees hand in layouts. Those are then
// locked, and last of all the harvest is revealed.
pub type Stage = draft | open | locked | revealed
