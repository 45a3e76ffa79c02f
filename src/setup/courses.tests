// The trials that scenes start from, and the calls that move them along.
import calls { Edit, ExportCall, Seen }
import test_tabs { BrowserTab }
import server/scenarios { TestClient }
import ../../share/blocks { Block }
import ../../share/design { Design }
import ../../share/plan { Variety }
import ../../share/samples { marked, sample_design, sown, terraced_design }
import ../../share/stage { Stage }
import ../../share/work { Offer }
import ../designs
import ../handover
import ../running { Version }
import ../taking_part
import ../trials
import ./accounts { account_id, invited, joined, signed_in }

// A trial, and whoever runs it.
pub data Course { officer: TestClient, id: Text }

// Olga, who is an officer, has opened the sample trial.
pub fn Course.new() -> Course {
  (olga, _) = invited("olga", :officer)
  Course { id: opened_trial(olga), officer: olga }
}

// The admin has opened a trial of this design.
pub fn course_on(design: Design) -> Course {
  officer = signed_in("admin")
  Course { id: opened_trial(officer, design), officer }
}

pub fn Course.code(self) -> Text {
  @officer.send(Server.trials.get(@id)).code else panic("it's her trial")
}

pub fn Course.move_to(self, stage: Stage) { move_on(@officer, @id, stage) }

pub fn Course.lock_and_reveal(self) {
  for stage in [Stage.locked, :revealed] { @move_to(stage) }
}

// Returns a new trainee who has joined, and has handed in `letters` if there are any.
pub fn Course.trainee(self, name: Str, letters: Str = "", called: Str? = none) -> TestClient {
  trainee = joined(name, called: called)
  _ = trainee.send(Server.taking_part.join(@code()))
  if not letters.is_empty() { trainee.send(@handing_in(letters)) }
  trainee
}

// Any blocks follow the letters, as in "ABC CBA in 111 222".
pub fn Course.handing_in(
  self,
  letters: Str,
  replacing: Str? = none,
  reasoning: Str = "",
) -> ExportCall<()> {
  offer = Offer { ..offer_of(letters), reasoning }
  Server.taking_part.hand_in(@id, Seen.of(replacing.map(it => offer_of(it))), offer)
}

fn offer_of(written: Str) -> Offer {
  (letters, digits) = written.cut_text(" in ")
  Offer { plots: sown(letters), marks: marked(digits else ""), reasoning: "" }
}

// The layouts that `person` is sent, in the order of their authors' names.
pub fn Course.layouts_seen_by(self, person: TestClient) -> List<List<Variety>> {
  person.send(Server.trials.get(@id)).trainees.filter_map(it => it.work?.layout.plots)
}

pub fn Course.blocks_seen_by(self, person: TestClient) -> List<List<Block>> {
  person.send(Server.trials.get(@id)).trainees.filter_map(it => it.work?.blocks)
}

// Locks and reveals a trial in which Cy has handed in `letters`, and returns Cy's page.
pub fn revealed_tab(course: Course, letters: Str) -> BrowserTab {
  cy = course.trainee("cy", letters)
  course.lock_and_reveal()
  cy.open_tab("/trials/{course.id}")
}

// Three officers, and a trial of Olive's.
pub data Office { olive: TestClient, pat: TestClient, quinn: TestClient, id: Text }

pub fn Office.new(stage: Stage = :open, design: Design = sample_design()) -> Office {
  (olive, pat, quinn) = (officer_called("Olive"), officer_called("Pat"), officer_called("Quinn"))
  id = olive.send(Server.designs.create(design))
  for next in Stage.all[1..=Int(stage)] { move_on(olive, id, next) }
  Office { olive, pat, quinn, id }
}

fn officer_called(name: Str) -> TestClient { invited(name.lower_ascii(), :officer, called: name).0 }

// The trial as `officer` runs it.
pub fn Office.course(self, officer: TestClient) -> Course { Course { officer, id: @id } }

// A revealed trial, as each of its people sees it. Di has Bo's blocks, under other numbers.
pub data Room {
  officer: BrowserTab,
  ann: BrowserTab,
  bo: BrowserTab,
  cy: BrowserTab,
  di: BrowserTab,
}

pub fn Room.new() -> Room {
  course = course_on(terraced_design())
  ann = course.trainee("ann", "ABC CBA in 111 222")
  bo = course.trainee("bo", "ABC CBA in 122 112")
  di = course.trainee("di", "AAB BCC in 211 221")
  cy = revealed_tab(course, "ABC CBA")
  address = cy.address()
  Room {
    officer: course.officer.open_tab(address),
    ann: ann.open_tab(address),
    bo: bo.open_tab(address),
    cy,
    di: di.open_tab(address),
  }
}

// Creates a trial, opens it, and returns its id.
pub fn opened_trial(officer: TestClient, design: Design = sample_design()) -> Text {
  id = officer.send(Server.designs.create(design))
  move_on(officer, id, :open)
  id
}

pub fn as_seen_by(person: TestClient, id: Str) -> Seen<Version> {
  Seen.of(Version { id, revision: person.send(Server.trials.get(id)).summary.revision })
}

pub fn move_on(person: TestClient, id: Str, stage: Stage) {
  person.send(Server.running.move_to(as_seen_by(person, id), stage))
}

pub fn retitled(title: Str) -> Edit<Design> {
  Edit.of(sample_design(), Design { ..sample_design(), title })
}

// The call that `person`'s screen would make just now.
pub fn handing(person: TestClient, id: Str, to: Str) -> ExportCall<()> {
  Server.handover.hand_over(as_seen_by(person, id), account_id(to))
}

pub fn hand(person: TestClient, id: Str, to: Str) { person.send(handing(person, id, to)) }

pub const no_longer_yours = "You've handed this trial over, so it's no longer yours."

pub fn ids_listed_for(person: TestClient) -> List<Text> {
  person.send(Server.trials.list()).map(it => it.id)
}

pub fn newest_design(officer: TestClient) -> Design {
  officer.send(Server.designs.get(officer.send(Server.trials.list())[0].id))
    else panic("it's a draft")
}

// Unlike the form for editing, the one for a copy is sent a trial's design at any stage.
pub fn design_to_copy(officer: TestClient, id: Text) -> Design? {
  :copy_of(_, original) = officer.send(Server.designs.starting_point(id)) else return none
  original?.design
}
