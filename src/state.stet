// What the server saves, and the rules that it follows. Rows are held in memory, and each change is
// synced to a log on disk before the reply is sent.
import server/members
import server/private_rows { Private }
import server/saved_state
import server/store
import ../share/blocks
import ../share/plan { Figures, Plan }
import ../share/stage { Stage }
import ../share/work { Entry }
import ./roles { Role }

// A form shows the message that follows each `where`.
pub type UserName = Text
  where not it.is_blank() and it.char_count() <= 100, "Enter a name of up to 100 characters."

// Trainees join by `code`. `revision` goes up with each edit, change of stage and handover, so that
// a decision that was made on an old screen can be refused.
pub data Trial {
  officer_id: Text,
  code: Text,
  plan: Plan,
  stage: Stage = :draft,
  revision: Int = 1,
  former_officer_ids: List<Text> = [],
}

// Whoever has been its officer may know its figures.
pub fn Trial.has_had_officer(self, user_id: Str) -> Bool {
  @officer_id == user_id or @former_officer_ids.has(user_id)
}

pub data TrialIndexes { code: store.Index<Text> }

pub TrialIndexes is store.Indexes<Text, Trial> {
  fn add_keys(edit self, _id: Text, trial: Trial) { @code.add_unique(trial.code) }
}

pub type State {
  // By user id. Show these to others, and not email addresses.
  pub names: store.Table<Text, UserName> = store.Table(),

  // These two are by trial id. A trial's figures belong to its officer.
  pub trials: store.Table<Text, Trial, store.InMemory, TrialIndexes> = store.Table(),
  pub figures: store.Table<Text, Private<Figures>> = store.Table(),

  // These two are by trial id and user id. The roster's times give the order of joining.
  pub roster: store.Table<(Text, Text), Moment> = store.Table(),
  pub entries: store.Table<(Text, Text), Private<Entry>> = store.Table(),
}

pub State is store.Tables

pub const database = saved_state.Database<State>.new()

// Users sign in with an email address that they've shown is theirs. Their session is in a cookie.
pub const store_options: saved_state.Options = saved_state.Options {
  members: members.Options {
    token_transport: :cookie,
    names: :confirmed_emails,
    // So that an admin who leaves can be removed by another. Any admin can then demote or disable
    // the rest, so say that in your README.
    top_role: Role.admin.rank(),
  },
}

pub State is saved_state.Stored {
  keeps_members = true
  keeps_jobs = true
  staff_role = Role.officer.rank()  // The lowest rank for an export that takes `Staff`.

  // This runs after every change, whichever mutation, job or sign-up made it. If a rule is broken,
  // nothing is saved. Each `proved require` shows that no mutation can break its rule.
  fn rules(before: State, after: State, edit tx: saved_state.Tx) {
    // A new table won't compile until it's listed here. Give it a rule, or write `name: _`.
    State { names, trials, figures, roster, entries } = after

    only_own_name = names.all_changes(before.names, (member_id, _, _) => member_id == tx.user_id)
    tx.guard_rule(
      "only staff can set someone else's name",
      only_own_name or tx.role >= Role.officer.rank(),
    )

    is_in_charge =
      trials.all_changes(before.trials, (_, was, now) => may_change(tx.user_id, tx.role, was, now))
    kept_in_charge = tx.keeps_rule(
      "only its officer changes a trial, though an admin may move it on",
      is_in_charge,
    )
    proved require kept_in_charge

    is_in_order = trials.all_changes(before.trials, (_, was, now) => is_next_step(was, now))
    kept_order =
      tx.keeps_rule("a trial's stages come in order, and only a draft is edited", is_in_order)
    proved require kept_order

    only_changes_hands = trials.all_changes(before.trials, (id, was, now) => {
      (some(earlier), some(later)) = (was, now) else return true
      later.officer_id == earlier.officer_id
        or ((later.plan, later.stage, later.code) == (earlier.plan, earlier.stage, earlier.code)
          and (later.stage is :revealed or not roster.has((id, later.officer_id))))
    })

    kept_handover = tx.keeps_rule(
      "a trial is handed over as it is, and until the reveal, not to anyone who has joined it",
      only_changes_hands,
    )
    proved require kept_handover

    nobody_is_forgotten = trials.all_changes(before.trials, (_, was, now) => {
      (some(earlier), some(later)) = (was, now) else return true
      later.has_had_officer(earlier.officer_id)
        and earlier.former_officer_ids.all(it => later.has_had_officer(it))
    })

    kept_officers = tx.keeps_rule("a trial remembers all of its officers", nobody_is_forgotten)
    proved require kept_officers

    are_fixed = figures.all_changes(before.figures, (id, was, now) => {
      trial = trials.get(id) else return now is none
      (trial.stage is :draft and trial.officer_id == tx.user_id) or have_same_figures(was, now)
    })

    kept_figures =
      tx.keeps_rule("only its officer sets a trial's figures, while it's a draft", are_fixed)
    proved require kept_figures

    is_just_joining = roster.all_changes(before.roster, ((trial_id, user_id), was, _) => {
      trial = trials.get(trial_id) else return false
      was is none
        and user_id == tx.user_id
        and not trial.has_had_officer(user_id)
        and trial.stage is not :draft
    })

    kept_roster = tx.keeps_rule(
      "people only add themselves, to an opened trial that was never theirs",
      is_just_joining,
    )
    proved require kept_roster

    nobody_is_stranded = trials.all_changes(
      before.trials,
      (id, _, now) => now is not none or roster.count_under(id) == 0,
    )
    kept_joined_trials =
      tx.keeps_rule("a trial that someone has joined isn't deleted", nobody_is_stranded)
    proved require kept_joined_trials

    is_own_and_in_time = entries.all_changes(before.entries, (key, _, now) => {
      key.1 == tx.user_id
        and now?.owner == tx.user_id
        and roster.has(key)
        and before.trials.get(key.0)?.stage == :open
    })

    kept_entries = tx.keeps_rule(
      "trainees hand in their own layouts, while the trial is open",
      is_own_and_in_time,
    )
    proved require kept_entries

    // No mutation parts a trial from its figures. package.stet lets only tests skip this proof.
    if not tx.skips_proof {
      proved require if before.is_valid() { after.is_valid() }
    }
  }

  // These run after every change too, and on all the rows when another release may have saved them.
  fn invariants(before: State, after: State, edit checks: saved_state.Checks) {
    State { names: _, trials, figures, roster: _, entries } = after

    // Layout's own `where` sees to it that the varieties have equal shares.
    layouts_fit = entries.all_changes(before.entries, ((trial_id, _), _, now) => {
      stored = now else return true
      stored.read(private_rows.read_as(stored.owner)) is some(entry)
        and trials.get(trial_id) is some(trial)
        and entry.layout.fits(trial.plan)
    })

    kept_fit =
      checks.keeps_rule("a layout fills its trial's field with its trial's varieties", layouts_fit)
    proved require kept_fit

    blocks_fit = entries.all_changes(before.entries, ((trial_id, _), _, now) => {
      stored = now else return true
      stored.read(private_rows.read_as(stored.owner)) is some(entry)
        and trials.get(trial_id) is some(trial)
        and blocks.fit(trial.plan, entry.layout, entry.blocks)
    })

    kept_blocks = checks.keeps_rule("a layout's blocks keep the rules for blocks", blocks_fit)
    proved require kept_blocks

    // A change to either table could part a trial from its figures.
    trials_are_complete =
      trials.all_changes(before.trials, (id, _, now) => go_together(now, figures.get(id)))
    checks.guard_rule("a trial is saved and deleted with figures that fit it", trials_are_complete)

    figures_belong =
      figures.all_changes(before.figures, (id, _, now) => go_together(trials.get(id), now))
    checks.guard_rule("figures are saved and deleted with a trial that they fit", figures_belong)

    // At a start every row is new, so these two say that each has its partner.
    prove if checks.have_passed() {
      every id: Text {
        if trials.row(id) is not none and before.trials.row(id) is none {
          figures.row(id) is not none
        }
      }
    }

    prove if checks.have_passed() {
      every id: Text {
        if figures.row(id) is not none and before.figures.row(id) is none {
          trials.row(id) is not none
        }
      }
    }

    // Those guards are enough, so the server never starts on rows that aren't valid.
    proved require if before.is_valid() and checks.have_passed() { after.is_valid() }
  }
}

// Whether these are a trial and its officer's figures for it, or else are both missing.
fn go_together(trial: Trial?, stored: Private<Figures>?) -> Bool {
  Trial { officer_id, plan, .. } = trial else return stored is none
  stored is some(row)
    and row.read(private_rows.read_as(officer_id)) is some(figures)
    and figures.fit(plan)
}

// A handover changes whose they are, and nothing else.
fn have_same_figures(was: Private<Figures>?, now: Private<Figures>?) -> Bool {
  (some(earlier), some(later)) = (was, now) else return false
  earlier.read(private_rows.read_as(earlier.owner)) == later.read(private_rows.read_as(later.owner))
}

// Every trial has a bonus for each of its plots, and a true yield for each of its varieties. Those
// belong to its officer, and don't outlive it.
pub spec fn State.is_valid(self) -> Bool {
  every id: Text {
    if @trials.row(id) is some(trial) {
      @figures.row(id) is some(stored)
        and stored.read(private_rows.read_as(trial.officer_id)) is some(figures)
        and figures.soil.size == trial.plan.grid.rows * trial.plan.grid.columns
        and figures.true_yields.size == trial.plan.varieties.size
    } else {
      @figures.row(id) is none
    }
  }
}

pub proof fn new_state_is_valid() { claim State {}.is_valid() }

// In these two, `was` is none for a trial that's being created, and `now` for one being deleted.
fn may_change(user_id: Str, rank: Int, was: Trial?, now: Trial?) -> Bool {
  if rank < Role.officer.rank() { return false }
  match (was, now) {
    (some(earlier), some(later)) => earlier.officer_id == user_id
      or (rank >= Role.admin.rank()
        and earlier.stage is not :draft
        and later.officer_id == earlier.officer_id)
    (some(trial), none) | (none, some(trial)) => trial.officer_id == user_id
    (none, none) => true
  }
}

fn is_next_step(was: Trial?, now: Trial?) -> Bool {
  later = now else return true
  earlier = was else return later.stage is :draft
  (later.stage == earlier.stage or earlier.stage.leads_to(later.stage))
    and (later.stage is :draft or later.plan == earlier.plan)
}
