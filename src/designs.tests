import server/scenarios { anonymous, kill, start }
import ../share/samples { sample_design }
import ./main { play }
import ./setup/accounts { invited, joined, signed_in }
import ./setup/courses { retitled }
import ./trials

with scenarios

test "a draft is created once, even if it's sent again after the server is killed" {
  play(() => {
    (olga, _) = invited("olga", :officer)
    same_call = olga.with_header("idempotency-key", "k1")
    id = same_call.send(Server.designs.create(sample_design()))
    kill()
    start([])
    expect same_call.send(Server.designs.create(sample_design())) == id
    expect olga.send(Server.trials.list()).size == 1
    expect olga.send(Server.designs.get(id)) == sample_design()
  })
}

test "only an officer creates a trial, and only from a design that works" {
  play(() => {
    creating = Server.designs.create(sample_design())
    expect anonymous().send(creating) fails e and e.kind is :signed_out
    expect joined("ann").send(creating) fails e and e.kind is :forbidden

    without_soil = Server.designs.create(Design { ..sample_design(), soil: [] })
    expect signed_in("admin").send(without_soil) fails e and e.kind is :invalid
  })
}

test "nobody else can find or edit an officer's draft, not even an admin" {
  play(() => {
    id = invited("olga", :officer).0.send(Server.designs.create(sample_design()))
    for other in [joined("ann"), invited("omar", :officer).0, signed_in("admin")] {
      expect other.send(Server.trials.list()).is_empty()
      expect other.send(Server.designs.get(id)) fails e and e.kind is :not_found
      expect other.send(Server.designs.update(id, retitled("Mine"))) fails e
        and e.kind is :not_found
    }
  })
}

test "an edit from an old screen doesn't undo a newer one" {
  play(() => {
    (olga, _) = invited("olga", :officer)
    id = olga.send(Server.designs.create(sample_design()))
    _ = olga.send(Server.designs.update(id, retitled("Top Field")))
    expect olga.send(Server.designs.update(id, retitled("Low Field"))) fails e
      and e.code == "changed_elsewhere"
    expect olga.send(Server.designs.get(id))?.title == "Top Field"
  })
}

test "a draft's new field and varieties are saved with their figures, or not at all" {
  play(() => {
    officer = signed_in("admin")
    id = officer.send(Server.designs.create(sample_design()))
    var resized = sample_design()
    resized.varieties.truncate(2)
    resized.soil = [[0.1, 0.2], [0.3, 0.4], [0.5, 0.6], [0.7, 0.8]]
    updating = Server.designs.update(id, Edit.of(sample_design(), resized))
    same_call = officer.with_header("idempotency-key", "resize")
    reply = simulate(() => same_call.post_call(updating))
    saved = officer.send(Server.designs.get(id))
    expect saved == resized or (reply.end is not :status(200) and saved == sample_design())
    expect same_call.send(updating) == resized and officer.send(Server.designs.get(id)) == resized
  })
}
