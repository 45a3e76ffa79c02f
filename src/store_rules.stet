// The rules that every change to the tables has to keep. State lists them, in state.stet.
//
// `keeps_rule` and `guard_rule` both stop a change that breaks a rule, and log the text that
// they're given. The `proved require` after the first shows that no mutation can ever break it. In
// `all_changes`, `was` is none for a row that's being added, and `now` for one that's being
// removed.
import server/private_rows { Private }
import server/saved_state { Checks, Tx }
import ../share/blocks
import ../share/plan { Figures }
import ./roles { Role }
import ./state { State, Trial }

pub fn only_staff_name_others(before: State, after: State, edit tx: Tx) {
  holds = after.names.all_changes(before.names, (member_id, _, _) => member_id == tx.user_id)
    or tx.role >= Role.officer.rank()

  tx.guard_rule("only staff can set someone else's name", holds)
}

pub fn only_its_officer_changes_a_trial(before: State, after: State, edit tx: Tx) {
  holds = after.trials.all_changes(before.trials, (_, was, now) => {
    may_change(tx.user_id, tx.role, was, now)
  })

  is_kept = tx.keeps_rule("only its officer changes a trial, though an admin may move it on", holds)
  proved require is_kept
}

fn may_change(user_id: Str, rank: Int, was: Trial?, now: Trial?) -> Bool {
  if rank < Role.officer.rank() { return false }
  match (was, now) {
    (some(earlier), some(later)) => earlier.officer_id == user_id
      or (rank >= Role.admin.rank()
        and earlier.stage is not :draft
        and later.officer_id == earlier.officer_id)
    (some(trial), none) | (none, some(trial)) => trial.officer_id == user_id
    (none, none) => true
  }
}

pub fn stages_come_in_order(before: State, after: State, edit tx: Tx) {
  holds = after.trials.all_changes(before.trials, (_, was, now) => {
    later = now else return true
    earlier = was else return later.stage is :draft
    (later.stage == earlier.stage or earlier.stage.leads_to(later.stage))
      and (later.stage is :draft or later.plan == earlier.plan)
  })

  is_kept = tx.keeps_rule("a trial's stages come in order, and only a draft is edited", holds)
  proved require is_kept
}

pub fn figures_are_set_in_a_draft(before: State, after: State, edit tx: Tx) {
  holds = after.figures.all_changes(before.figures, (id, was, now) => {
    trial = after.trials.get(id) else return now is none
    (trial.stage is :draft and trial.officer_id == tx.user_id) or have_same_figures(was, now)
  })

  is_kept = tx.keeps_rule("only its officer sets a trial's figures, while it's a draft", holds)
  proved require is_kept
}

// A handover changes whose they are, and nothing else.
fn have_same_figures(was: Private<Figures>?, now: Private<Figures>?) -> Bool {
  (some(earlier), some(later)) = (was, now) else return false
  earlier.read(private_rows.read_as(earlier.owner)) == later.read(private_rows.read_as(later.owner))
}

pub fn a_trial_is_handed_over_as_it_is(before: State, after: State, edit tx: Tx) {
  holds = after.trials.all_changes(before.trials, (id, was, now) => {
    (some(earlier), some(later)) = (was, now) else return true
    later.officer_id == earlier.officer_id
      or ((later.plan, later.stage, later.code) == (earlier.plan, earlier.stage, earlier.code)
        and (later.stage is :revealed or not after.roster.has((id, later.officer_id))))
  })

  is_kept = tx.keeps_rule(
    "a trial is handed over as it is, and until the reveal, not to anyone who has joined it",
    holds,
  )
  proved require is_kept
}

pub fn a_trial_remembers_its_officers(before: State, after: State, edit tx: Tx) {
  holds = after.trials.all_changes(before.trials, (_, was, now) => {
    (some(earlier), some(later)) = (was, now) else return true
    later.has_had_officer(earlier.officer_id)
      and earlier.former_officer_ids.all(it => later.has_had_officer(it))
  })

  is_kept = tx.keeps_rule("a trial remembers all of its officers", holds)
  proved require is_kept
}

pub fn people_only_add_themselves(before: State, after: State, edit tx: Tx) {
  holds = after.roster.all_changes(before.roster, ((trial_id, user_id), was, _) => {
    trial = after.trials.get(trial_id) else return false
    was is none
      and user_id == tx.user_id
      and not trial.has_had_officer(user_id)
      and trial.stage is not :draft
  })

  is_kept =
    tx.keeps_rule("people only add themselves, to an opened trial that was never theirs", holds)
  proved require is_kept
}

pub fn a_joined_trial_stays(before: State, after: State, edit tx: Tx) {
  holds = after.trials.all_changes(before.trials, (id, _, now) => {
    now is not none or after.roster.count_under(id) == 0
  })

  is_kept = tx.keeps_rule("a trial that someone has joined isn't deleted", holds)
  proved require is_kept
}

pub fn trainees_hand_in_their_own(before: State, after: State, edit tx: Tx) {
  holds = after.entries.all_changes(before.entries, (key, _, now) => {
    key.1 == tx.user_id
      and now?.owner == tx.user_id
      and after.roster.has(key)
      and before.trials.get(key.0)?.stage == :open
  })

  is_kept = tx.keeps_rule("trainees hand in their own layouts, while the trial is open", holds)
  proved require is_kept
}

// `blocks.fit` is true only if the layout fills the field with the trial's varieties, whether or
// not it has blocks. Layout's own `where` sees to it that they have equal shares.
pub fn a_layout_fits_its_trial(before: State, after: State, edit checks: Checks) {
  holds = after.entries.all_changes(before.entries, ((trial_id, _), _, now) => {
    stored = now else return true
    stored.read(private_rows.read_as(stored.owner)) is some(entry)
      and after.trials.get(trial_id) is some(trial)
      and blocks.fit(trial.plan, entry.layout, entry.blocks)
  })

  is_kept = checks.keeps_rule("a layout fits its trial, and keeps the rules for blocks", holds)
  proved require is_kept
}

// A change to either table could part a trial from its figures. It's inline so that the proof of
// State.is_valid, in State.invariants, can see these guards.
pub inline fn a_trial_has_its_figures(before: State, after: State, edit checks: Checks) {
  State { trials, figures, .. } = after
  checks.guard_rule(
    "a trial is saved and deleted with figures that fit it",
    trials.all_changes(before.trials, (id, _, now) => go_together(now, figures.get(id))),
  )
  checks.guard_rule(
    "figures are saved and deleted with a trial that they fit",
    figures.all_changes(before.figures, (id, _, now) => go_together(trials.get(id), now)),
  )
}

// Whether these are a trial and its officer's figures for it, or else are both missing.
fn go_together(trial: Trial?, stored: Private<Figures>?) -> Bool {
  Trial { officer_id, plan, .. } = trial else return stored is none
  stored is some(row)
    and row.read(private_rows.read_as(officer_id)) is some(figures)
    and figures.fit(plan)
}
