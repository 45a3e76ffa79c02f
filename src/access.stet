// Who may see and do what. Queries and mutations get their rows from these functions, and don't
// test the user themselves.
import calls
import server/backend { User }
import server/members { Member }
import server/private_rows
import ../share/plan { Figures }
import ../share/refusals
import ../share/work { Entry }
import ./roles { Role }
import ./state { State, Trial }

// What someone is to a trial. An admin who has joined one may both run it and take part.
pub data Standing { is_its_officer: Bool, may_run: Bool, takes_part: Bool }

pub fn standing(db: State, user: User, id: Str, trial: Trial) -> Standing {
  is_its_officer = is_officer_of(user, trial)
  may_stand_in = user.role >= Role.admin.rank() and trial.stage is not :draft
  Standing {
    is_its_officer,
    may_run: is_its_officer or may_stand_in,
    takes_part: db.roster.has((id, user.id)),
  }
}

fn is_officer_of(user: User, trial: Trial) -> Bool {
  trial.officer_id == user.id and may_design(user)
}

fn may_design(user: User) -> Bool { user.role >= Role.officer.rank() }

pub fn check_may_design(user: User) {
  if not may_design(user) {
    fail calls.forbidden("Only a trials officer can design a trial.")
  }
}

// `design` is whatever only its officer may do: editing, copying, deleting and handing over.
pub type Action = see | design | run | hand_in

// Returns the trial if `user` may do `action` to it. Otherwise the page shows why they may not.
pub fn trial(db: State, user: User, id: Str, action: Action) -> Trial {
  visible = visible_trial(db, user, id)

  // A former officer is told that she handed it over, in place of the two refusals that would
  // puzzle her: that it has gone, and that it's only for its officer. It isn't checked otherwise,
  // since if she's an admin she may still see it and run it.
  if visible is none or action is :design { check_not_handed_over(db, user, id) }
  found = visible else fail calls.not_found(refusals.no_such_trial)
  Standing { is_its_officer, may_run, takes_part } = standing(db, user, id, found)
  match action {
    :design if not is_its_officer => fail calls.forbidden("Only this trial's officer can do that.")
    :run if not may_run =>
      fail calls.forbidden("Only this trial's officer or an admin can do that.")
    :hand_in if not takes_part =>
      fail calls.forbidden("Only those who have joined this trial can hand in a layout.")
    else => found
  }
}

// Only a former officer is told this, so it gives nothing away to a stranger.
pub fn check_not_handed_over(db: State, user: User, id: Str) {
  found = db.trials.get(id) else return
  if found.officer_id != user.id and found.has_had_officer(user.id) {
    fail calls.not_found("You've handed this trial over, so it's no longer yours.")
      .with_code(refusals.handed_over)
  }
}

// Returns none if the trial's officer may hand it to this account.
pub fn why_not_hand_to(db: State, id: Str, trial: Trial, member: Member) -> Text? {
  if member.id == trial.officer_id { return "This trial is already yours." }
  if member.role < Role.officer.rank() {
    return "That account is a trainee's, and only an officer or an admin can take a trial over."
  }

  if member.disabled { return "That account has been disabled." }
  if trial.stage is not :revealed and db.roster.has((id, member.id)) {
    return "That colleague has joined this trial, so they can't see its figures until the reveal."
  }

  none
}

// A stranger can't tell a trial from one that doesn't exist.
pub fn visible_trial(db: State, user: User, id: Str) -> Trial? {
  found = try db.trials.get(id)
  Standing { may_run, takes_part, .. } = standing(db, user, id, found)
  if may_run or takes_part { found } else { none }
}

// Returns a trial's soil bonuses and true yields, or none while they're hidden from `user`.
pub fn figures(db: State, user: User, id: Str) -> Figures? {
  claim if result is not none {
    db.trials.row(id) is some(saved) and (saved.officer_id == user.id or saved.stage is :revealed)
  }

  found = try visible_trial(db, user, id)
  if found.stage is not :revealed and not is_officer_of(user, found) { return none }
  stored = try db.figures.get(id)
  stored.read(private_rows.read_as(stored.owner))
}

// Returns what a trainee has handed in, or none if they haven't, or it's hidden from `user`.
pub fn entry(db: State, user: User, id: Str, trainee_id: Str) -> Entry? {
  claim if result is not none {
    trainee_id == user.id
      or (db.trials.row(id) is some(saved) and saved.stage is :locked | :revealed)
  }

  found = try visible_trial(db, user, id)
  if trainee_id != user.id and found.stage is :draft | :open { return none }
  stored = try db.entries.get((id, trainee_id))
  stored.read(private_rows.read_as(trainee_id))
}

// Whoever has the code can join, so only those who run a trial are given it.
pub fn code(db: State, user: User, id: Str) -> Text? {
  found = try db.trials.get(id)
  if standing(db, user, id, found).may_run { found.code } else { none }
}

// Returns the id of the opened trial that has this code, if `user` may join it.
pub fn trial_to_join(db: State, user: User, typed: Str) -> Text {
  unknown =
    calls.invalid("No opened trial has that code. Check it with your officer.", field: "code")
  (id, found) = db.trials.find(it => it.code, typed) else fail unknown
  if found.stage is :draft { fail unknown }
  if found.has_had_officer(user.id) {
    why = if found.former_officer_ids.is_empty() {
      "You set this trial's figures"
    } else {
      "You've been this trial's officer"
    }

    fail calls.forbidden("{why}, so you can't take part in it.")
  }

  id
}
