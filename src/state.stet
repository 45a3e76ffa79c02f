// What the server saves, and a list of the rules that it follows. Rows are held in memory, and each
// change is synced to a log on disk before the reply is sent.
import server/members
import server/private_rows { Private }
import server/saved_state
import server/store
import ../share/plan { Figures, Plan }
import ../share/stage { Stage }
import ../share/work { Entry }
import ./roles { Role }
import ./store_rules

// A form shows the message that follows each `where`.
pub type UserName = Text
  where not it.is_blank() and it.char_count() <= 100, "Enter a name of up to 100 characters."

// Trainees join by `code`. `revision` goes up with each edit, change of stage and handover, so that
// a decision that was made on an old screen can be refused.
pub data Trial {
  officer_id: Text,
  code: Text,
  plan: Plan,
  stage: Stage = :draft,
  revision: Int = 1,
  former_officer_ids: List<Text> = [],
}

// Whoever has been its officer may know its figures.
pub fn Trial.has_had_officer(self, user_id: Str) -> Bool {
  @officer_id == user_id or @former_officer_ids.has(user_id)
}

pub data TrialIndexes { code: store.Index<Text> }

pub TrialIndexes is store.Indexes<Text, Trial> {
  fn add_keys(edit self, _id: Text, trial: Trial) { @code.add_unique(trial.code) }
}

pub type State {
  // By user id. Show these to others, and not email addresses.
  pub names: store.Table<Text, UserName> = store.Table(),

  // These two are by trial id. A trial's figures belong to its officer.
  pub trials: store.Table<Text, Trial, store.InMemory, TrialIndexes> = store.Table(),
  pub figures: store.Table<Text, Private<Figures>> = store.Table(),

  // These two are by trial id and user id. The roster's times give the order of joining.
  pub roster: store.Table<(Text, Text), Moment> = store.Table(),
  pub entries: store.Table<(Text, Text), Private<Entry>> = store.Table(),
}

pub State is store.Tables

pub const database = saved_state.Database<State>.new()

// Users sign in with an email address that they've shown is theirs. Their session is in a cookie.
pub const store_options: saved_state.Options = saved_state.Options {
  members: members.Options {
    token_transport: :cookie,
    names: :confirmed_emails,
    // So that an admin who leaves can be removed by another. Any admin can then demote or disable
    // the rest.
    top_role: Role.admin.rank(),
  },
}

pub State is saved_state.Stored {
  keeps_members = true
  keeps_jobs = true
  staff_role = Role.officer.rank()  // The lowest rank for an export that takes `Staff`.

  // This runs after every change, whichever mutation, job or sign-up made it. If a rule is broken,
  // nothing is saved. The names in the comments are those of the rules in NOTES.md.
  fn rules(before: State, after: State, edit tx: saved_state.Tx) {
    // A new table won't compile until it's listed here. Give it a rule in store_rules.stet.
    State { names: _, trials: _, figures: _, roster: _, entries: _ } = after

    store_rules.only_staff_name_others(before, after, edit tx)

    // One officer, and Stages
    store_rules.only_its_officer_changes_a_trial(before, after, edit tx)
    store_rules.stages_come_in_order(before, after, edit tx)
    store_rules.figures_are_set_in_a_draft(before, after, edit tx)

    // Handing over, No insiders, and Joining
    store_rules.a_trial_is_handed_over_as_it_is(before, after, edit tx)
    store_rules.a_trial_remembers_its_officers(before, after, edit tx)
    store_rules.people_only_add_themselves(before, after, edit tx)
    store_rules.a_joined_trial_stays(before, after, edit tx)

    // Own layout
    store_rules.trainees_hand_in_their_own(before, after, edit tx)

    // No mutation parts a trial from its figures. package.stet lets only tests skip this proof.
    if not tx.skips_proof {
      proved require if before.is_valid() { after.is_valid() }
    }
  }

  // These run after every change too, and on all the rows when another release may have saved them.
  fn invariants(before: State, after: State, edit checks: saved_state.Checks) {
    State { names: _, trials, figures, roster: _, entries: _ } = after

    store_rules.a_layout_fits_its_trial(before, after, edit checks)  // Equal shares, Blocks
    store_rules.a_trial_has_its_figures(before, after, edit checks)  // Figures

    // At a start every row is new, so these two say that each has its partner.
    prove if checks.have_passed() {
      every id: Text {
        if trials.row(id) is not none and before.trials.row(id) is none {
          figures.row(id) is not none
        }
      }
    }

    prove if checks.have_passed() {
      every id: Text {
        if figures.row(id) is not none and before.figures.row(id) is none {
          trials.row(id) is not none
        }
      }
    }

    // Those guards are enough, so the server never starts on rows that aren't valid.
    proved require if before.is_valid() and checks.have_passed() { after.is_valid() }
  }
}

// Every trial has a bonus for each of its plots, and a true yield for each of its varieties. Those
// belong to its officer, and don't outlive it.
pub spec fn State.is_valid(self) -> Bool {
  every id: Text {
    if @trials.row(id) is some(trial) {
      @figures.row(id) is some(stored)
        and stored.read(private_rows.read_as(trial.officer_id)) is some(figures)
        and figures.soil.size == trial.plan.grid.rows * trial.plan.grid.columns
        and figures.true_yields.size == trial.plan.varieties.size
    } else {
      @figures.row(id) is none
    }
  }
}

pub proof fn new_state_is_valid() { claim State {}.is_valid() }
