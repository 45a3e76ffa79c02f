// These tests break each rule and invariant on purpose. The mutations never do, so nothing else
// would notice if a rule were weakened or removed.
import ../share/field { Grid }
import ../share/layout { Layout }
import ../share/samples { in_blocks, sample_figures, sample_layout, sample_plan, sown }

// Olga runs the trial "t". Ann and Bo have joined it, unless it's a draft, and Ann has handed in.
fn sample_state(stage: Stage) -> State {
  var db = State {}
  db.trials.insert("t", Trial { officer_id: "olga", code: "T", plan: sample_plan(), stage })
  db.figures.insert("t", Private("olga", sample_figures()))
  if stage is :draft { return db }
  for id in ["ann", "bo"] { enroll(edit db, id) }
  hand_in(edit db, "ann", sample_layout("ABC ABC"))
  db
}

table role_of(user_id: Str) -> Role {
  "admin"          => :admin
  "olga" or "omar" => :officer
  else             => :trainee
}

fn is_allowed(user_id: Str, stage: Stage, make_edit: fn(edit State)) -> Bool {
  is_allowed_from(sample_state(stage), user_id, make_edit)
}

fn is_allowed_from(before: State, user_id: Str, make_edit: fn(edit State)) -> Bool {
  var after = copy before
  var tx = saved_state.fake_tx(user_id, Moment.epoch(), role_of(user_id).rank())
  make_edit(edit after)
  saved_state.run_rules(before, after, edit tx)
  tx.broken_rule is none
}

fn enroll(edit db: State, id: Str) { db.roster.put(("t", id), Moment.epoch()) }

fn move_to(edit db: State, stage: Stage) {
  _ = db.trials.update("t", it => { it.stage = stage })
}

fn retitle(edit db: State) {
  _ = db.trials.update("t", it => { it.plan.title = "Short Acre" })
}

fn hand_in(edit db: State, id: Str, layout: Layout = sample_layout("ABC CBA"), blocks: Str = "") {
  db.entries.put(("t", id), Private(id, Entry { layout, blocks: in_blocks(blocks), reasoning: "" }))
}

fn create(edit db: State, officer_id: Str, stage: Stage = :draft) {
  db.trials.insert("u", Trial { officer_id, code: "U", plan: sample_plan(), stage })
  db.figures.insert("u", Private(officer_id, sample_figures()))
}

fn delete(edit db: State) {
  db.trials.remove("t")
  db.figures.remove("t")
}

fn change_figures(edit db: State) {
  db.figures.put("t", Private("olga", Figures { ..sample_figures(), true_yields: [5.0, 6.0, 7.0] }))
}

test "only staff can set someone else's name" {
  expect is_allowed(each("ann", "olga"), :open, db => db.names.put("ann", "Ann"))
  expect not is_allowed("bo", :open, db => db.names.put("ann", "Ann"))
}

test "only an officer creates a trial, as a draft of her own" {
  expect is_allowed("omar", :open, db => create(edit db, "omar"))
  expect not is_allowed("ann", :open, db => create(edit db, "ann"))
  expect not is_allowed("omar", :open, db => create(edit db, "olga"))
  expect not is_allowed("omar", :open, db => create(edit db, "omar", stage: :open))
}

test "only its officer changes a trial, though an admin may move it on" {
  expect is_allowed(each("olga", "admin"), :open, db => move_to(edit db, :locked))
  expect not is_allowed(each("omar", "ann"), :open, db => move_to(edit db, :locked))
  expect not is_allowed("admin", :draft, db => move_to(edit db, :open))
  expect not is_allowed("admin", :draft, delete)
  expect not is_allowed("admin", :open, db => {
    _ = db.trials.update("t", it => { it.officer_id = "admin" })
  })
}

fn hand_to(edit db: State, id: Text, figures: Figures = sample_figures()) {
  _ = db.trials.update("t", it => {
    it.former_officer_ids.push(it.officer_id)
    it.officer_id = id
  })

  db.figures.put("t", Private(id, figures))
}

test "only its officer hands a trial over" (stage: Stage) {
  expect is_allowed("olga", stage, db => hand_to(edit db, "omar"))
  expect not is_allowed(each("omar", "admin", "ann"), stage, db => hand_to(edit db, "omar"))
}

test "a trial is handed over as it is" (stage: Stage) {
  other_figures = Figures { ..sample_figures(), true_yields: [5.0, 6.0, 7.0] }
  expect not is_allowed("olga", stage, db => hand_to(edit db, "omar", other_figures))
  for change in 0..3 {
    expect not is_allowed("olga", stage, db => {
      hand_to(edit db, "omar")
      match change {
        0 => retitle(edit db)
        1 => move_to(edit db, if stage is :open { :locked } else { :open })
        else => _ = db.trials.update("t", it => { it.code = "V" })
      }
    })
  }
}

test "until the reveal, a trial isn't handed to anyone who has joined it" {
  stage = each(Stage.open, :locked, :revealed)
  expect is_allowed("olga", stage, db => hand_to(edit db, "ann")) == (stage is :revealed)
}

test "a trial remembers all of its officers, and none of them can join it" {
  expect not is_allowed("olga", :open, db => {
    hand_to(edit db, "omar")
    _ = db.trials.update("t", it => it.former_officer_ids.clear())
  })

  var handed = sample_state(:open)
  hand_to(edit handed, "omar")
  expect is_allowed_from(handed, "cy", db => enroll(edit db, "cy"))
  expect not is_allowed_from(handed, "olga", db => enroll(edit db, "olga"))
  expect not is_allowed_from(handed, "omar", db => {
    _ = db.trials.update("t", it => it.former_officer_ids.clear())
  })
}

test "a trial's stages come in order" {
  steps: List<(Stage, Stage)> = [
    (:draft, :open), (:open, :locked), (:locked, :open), (:locked, :revealed),
  ]
  for from in Stage.all {
    for to in Stage.all {
      expect is_allowed("olga", from, db => move_to(edit db, to))
        == (from == to or steps.has((from, to)))
    }
  }
}

test "only a draft's plan and figures change, and only by its officer" (stage: Stage) {
  expect is_allowed("olga", stage, retitle) == (stage is :draft)
  expect is_allowed("olga", stage, change_figures) == (stage is :draft)
  expect not is_allowed("admin", stage, retitle) and not is_allowed("admin", stage, change_figures)
}

test "whether blocks are required is fixed once the trial opens" (stage: Stage) {
  is_changed = is_allowed("olga", stage, db => {
    _ = db.trials.update("t", it => { it.plan.requires_blocks = true })
  })

  expect is_changed == (stage is :draft)
}

test "people only add themselves, to someone else's opened trial" (stage: Stage) {
  expect is_allowed("cy", stage, db => enroll(edit db, "cy")) == (stage is not :draft)
  expect not is_allowed("olga", stage, db => enroll(edit db, "cy"))
  expect not is_allowed("olga", stage, db => enroll(edit db, "olga"))
  expect not is_allowed("bo", :open, db => db.roster.remove(("t", "bo")))
}

test "a trial that someone has joined isn't deleted" {
  expect is_allowed("olga", :draft, delete) and not is_allowed("olga", :open, delete)
}

test "trainees hand in their own layouts, while the trial is open" (stage: Stage) {
  expect is_allowed("ann", stage, db => hand_in(edit db, "ann")) == (stage is :open)
  expect is_allowed("bo", stage, db => hand_in(edit db, "bo")) == (stage is :open)
  expect not is_allowed(each("bo", "olga"), stage, db => hand_in(edit db, "ann"))
  expect not is_allowed("cy", stage, db => hand_in(edit db, "cy"))
  expect not is_allowed("ann", :open, db => db.entries.remove(("t", "ann")))
}

test "a layout fills its trial's field with its trial's varieties" {
  too_small = sample_layout("ABC")
  without_cedar = Layout { variety_count: 2, plots: sown("ABA BAB") }
  expect not is_allowed("bo", :open, db => hand_in(edit db, "bo", too_small))
  expect not is_allowed("bo", :open, db => hand_in(edit db, "bo", without_cedar))
}

test "a layout's blocks keep the rules for blocks" {
  expect is_allowed("bo", :open, db => hand_in(edit db, "bo", blocks: "122 112"))
  for digits in ["111", "111 333", "111 122", "121 212"] {
    expect not is_allowed("bo", :open, db => hand_in(edit db, "bo", blocks: digits))
  }

  with_a_repeat = sample_layout("AAB BCC")
  expect not is_allowed("bo", :open, db => hand_in(edit db, "bo", with_a_repeat, "111 222"))
}

test "a trial and its figures are saved and deleted together" {
  expect not is_allowed("olga", :draft, db => db.figures.remove("t"))
  expect not is_allowed("olga", :draft, db => db.trials.remove("t"))
  expect not is_allowed("omar", :draft, db => {
    create(edit db, "omar")
    db.figures.remove("u")
  })
}

test "a trial's figures belong to its officer" {
  expect not is_allowed(
    "olga",
    :draft,
    db => db.figures.put("t", Private("omar", sample_figures())),
  )
}

fn resize_plan(edit db: State, rows: Int, variety_count: Int) {
  _ = db.trials.update("t", it => {
    it.plan = Plan {
      ..it.plan,
      grid: Grid { rows, columns: 3 },
      varieties: List.filled(variety_count, "Any"),
    }
  })
}

fn resize_figures(edit db: State, rows: Int, variety_count: Int) {
  figures = Figures {
    true_yields: List.filled(variety_count, 5.0),
    soil: List.filled(rows * 3, 0.0),
  }

  db.figures.put("t", Private("olga", figures))
}

test "a draft's field or varieties only change size along with its figures" {
  (rows, variety_count) = each((3, 3), (2, 2), (2, 6))
  expect not is_allowed("olga", :draft, db => resize_plan(edit db, rows, variety_count))
  expect not is_allowed("olga", :draft, db => resize_figures(edit db, rows, variety_count))
  expect is_allowed("olga", :draft, db => {
    resize_plan(edit db, rows, variety_count)
    resize_figures(edit db, rows, variety_count)
  })
}
