// A trial is designed as a draft, and is open while trainees hand in layouts. Those are then
// locked, and last of all the harvest is revealed.
pub type Stage = draft | open | locked | revealed

pub table Stage.leads_to(self, next: Stage) -> Bool {
  :draft  | :open              => true
  :open   | :locked            => true
  :locked | :open or :revealed => true
  _       | _                  => false
}

// Once the figures are out, nobody gets another go. And they only come out after a lock.
claim every stage: Stage { not Stage.revealed.leads_to(stage) }
claim every stage: Stage { stage.leads_to(:revealed) == (stage is :locked) }

// Only a draft can be edited, so nothing that trainees have seen may become one.
claim every stage: Stage { not stage.leads_to(:draft) }
