import server/scenarios
import ../share/samples { sample_design }
import ./designs
import ./main { play }
import ./people
import ./setup/accounts { invited, signed_in }
import ./setup/courses { as_seen_by, Course, move_on, opened_trial, retitled }
import ./trials

with scenarios

test "the harvest is only revealed after a lock, and that's final" {
  play(() => {
    (olga, _) = invited("olga", :officer)
    id = opened_trial(olga)
    expect move_on(olga, id, :revealed) fails e
      and e.message == "Lock the layouts before you reveal the harvest."
    move_on(olga, id, :locked)
    move_on(olga, id, :revealed)
    for stage in Stage.all {
      expect move_on(olga, id, stage) fails e and e.message.contains("this trial is over")
    }
  })
}

test "an open trial isn't opened again, and a draft isn't locked" {
  play(() => {
    Course { officer, id } = Course()
    expect move_on(officer, id, :open) fails e and e.message == "This trial is already open."
    expect move_on(officer, officer.send(Server.designs.create(sample_design())), :locked) fails e
      and e.message == "Only an open trial can be locked."
  })
}

test "an opened trial's design can't be changed, even by way of a draft" {
  play(() => {
    (olga, _) = invited("olga", :officer)
    id = opened_trial(olga)
    expect olga.send(Server.designs.update(id, retitled("Late"))) fails e
      and e.message.contains("has been opened")
    expect move_on(olga, id, :draft) fails e and e.kind is :invalid
  })
}

test "a late lock doesn't undo a reopening, and an edited draft isn't opened or deleted unread" {
  play(() => {
    (olga, _) = invited("olga", :officer)
    id = olga.send(Server.designs.create(sample_design()))
    first_draft = as_seen_by(olga, id)
    _ = olga.send(Server.designs.update(id, retitled("Top Field")))
    expect olga.send(Server.running.move_to(first_draft, :open)) fails e and e.message == changed
    expect olga.send(Server.running.delete(first_draft)) fails e and e.message == changed

    move_on(olga, id, :open)
    late_lock = Server.running.move_to(as_seen_by(olga, id), :locked)
    move_on(olga, id, :locked)
    move_on(olga, id, :open)
    expect olga.send(late_lock) fails e and e.message == changed
  })
}

test "an admin can stand in for an officer, but doesn't see the figures early" {
  play(() => {
    (id, admin) = (opened_trial(invited("olga", :officer).0), signed_in("admin"))
    expect admin.send(Server.running.delete(as_seen_by(admin, id))) fails e and e.kind is :forbidden
    expect admin.send(Server.designs.get(id)) fails e and e.kind is :forbidden
    move_on(admin, id, :locked)
    expect admin.send(Server.trials.get(id)).figures is none
    move_on(admin, id, :revealed)
    expect admin.send(Server.trials.get(id)).figures is not none
  })
}

test "an officer deletes a trial that nobody has joined" {
  play(() => {
    (olga, _) = invited("olga", :officer)
    olga.send(Server.running.delete(as_seen_by(olga, opened_trial(olga))))
    expect olga.send(Server.trials.list()).is_empty()
  })
}

test "an officer who is demoted loses her trials" {
  play(() => {
    (olga, olga_id) = invited("olga", :officer)
    id = opened_trial(olga)
    locking = Server.running.move_to(as_seen_by(olga, id), :locked)
    signed_in("admin").send(Server.people.set_role(olga_id, :trainee))
    expect olga.send(Server.trials.get(id)) fails e and e.kind is :not_found
    expect olga.send(locking) fails e and e.kind is :not_found
  })
}
