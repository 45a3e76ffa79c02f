import server/scenarios { TestClient }
import ../share/design { Design }
import ../share/samples { sample_design }
import ./account { signed_in }
import ./designs { retitled }
import ./main { play }
import ./people { invited }
import ./trials

with scenarios

pub fn as_seen_by(person: TestClient, id: Str) -> Seen<Version> {
  Seen.of(Version { id, revision: person.send(Server.trials.get(id)).summary.revision })
}

pub fn move_on(person: TestClient, id: Str, stage: Stage) {
  person.send(Server.running.move_to(as_seen_by(person, id), stage))
}

// Creates a trial, opens it, and returns its id.
pub fn opened_trial(officer: TestClient, design: Design = sample_design()) -> Text {
  id = officer.send(Server.designs.create(design))
  move_on(officer, id, :open)
  id
}

test "the harvest is only revealed after a lock, and that's final" {
  play(() => {
    (olga, _) = invited("olga", :officer)
    id = opened_trial(olga)
    expect move_on(olga, id, :revealed) fails e
      and e.message == "Lock the layouts before you reveal the harvest."
    move_on(olga, id, :locked)
    move_on(olga, id, :revealed)
    for stage in Stage.all {
      expect move_on(olga, id, stage) fails e and e.message.contains("this trial is over")
    }
  })
}

test "an opened trial's design can't be changed, even by way of a draft" {
  play(() => {
    (olga, _) = invited("olga", :officer)
    id = opened_trial(olga)
    expect olga.send(Server.designs.update(id, retitled("Late"))) fails e
      and e.message.contains("has been opened")
    expect move_on(olga, id, :draft) fails e and e.kind is :invalid
  })
}

test "a late lock doesn't undo a reopening, and an edited draft isn't opened or deleted unread" {
  play(() => {
    (olga, _) = invited("olga", :officer)
    id = olga.send(Server.designs.create(sample_design()))
    first_draft = as_seen_by(olga, id)
    _ = olga.send(Server.designs.update(id, retitled("Top Field")))
    expect olga.send(Server.running.move_to(first_draft, :open)) fails e and e.message == changed
    expect olga.send(Server.running.delete(first_draft)) fails e and e.message == changed

    move_on(olga, id, :open)
    late_lock = Server.running.move_to(as_seen_by(olga, id), :locked)
    move_on(olga, id, :locked)
    move_on(olga, id, :open)
    expect olga.send(late_lock) fails e and e.message == changed
  })
}

test "an admin can stand in for an officer, but doesn't see the figures early" {
  play(() => {
    (id, admin) = (opened_trial(invited("olga", :officer).0), signed_in("admin"))
    expect admin.send(Server.running.delete(as_seen_by(admin, id))) fails e and e.kind is :forbidden
    expect admin.send(Server.designs.get(id)) fails e and e.kind is :forbidden
    move_on(admin, id, :locked)
    expect admin.send(Server.trials.get(id)).figures is none
    move_on(admin, id, :revealed)
    expect admin.send(Server.trials.get(id)).figures is not none
  })
}

test "an officer deletes a trial that nobody has joined" {
  play(() => {
    (olga, _) = invited("olga", :officer)
    olga.send(Server.running.delete(as_seen_by(olga, opened_trial(olga))))
    expect olga.send(Server.trials.list()).is_empty()
  })
}

test "an officer who is demoted loses her trials" {
  play(() => {
    (olga, olga_id) = invited("olga", :officer)
    id = opened_trial(olga)
    locking = Server.running.move_to(as_seen_by(olga, id), :locked)
    signed_in("admin").send(Server.people.set_role(olga_id, :trainee))
    expect olga.send(Server.trials.get(id)) fails e and e.kind is :not_found
    expect olga.send(locking) fails e and e.kind is :not_found
  })
}
