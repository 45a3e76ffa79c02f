// Wording that several screens share.
import ../../share/namesakes
import ../../share/plan { Plan }
import ../../share/stage { Stage }
import ../../src/trials { Summary, Trainee }

pub table stage_label(stage: Stage) -> Str {
  :draft    => "Draft"
  :open     => "Open"
  :locked   => "Locked"
  :revealed => "Revealed"
}

pub fn plan_in_brief(plan: Plan) -> Text {
  rule = if plan.requires_blocks { " · blocks required" } else { "" }
  "{plan.crop} · {plan.varieties.size} varieties · {plan.grid.rows} × {plan.grid.columns} plots{rule}"
}

pub fn turnout(summary: Summary) -> Text {
  if summary.trainee_count == 0 { return "Nobody has joined" }
  "{summary.layout_count} of {summary.trainee_count} handed in"
}

pub fn name_of(trainee: Trainee) -> Text {
  if trainee.is_me { namesakes.marked_as_you(trainee.name) } else { trainee.name }
}

pub fn signed<D: Decimal>(amount: D) -> Text {
  sign = if amount.units > 0 { "+" } else if amount.units < 0 { "−" } else { "" }
  "{sign}{amount.abs()}"
}
