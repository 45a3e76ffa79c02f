import tasks
import server/scenarios { anonymous, checkpoint, kill, start }
import ../share/samples { sample_design, sample_figures, sown }
import ../share/stage { Stage }
import ./designs
import ./main { play }
import ./people
import ./reset
import ./running
import ./setup/accounts { account_id, invited, mailed_code, signed_in }
import ./setup/courses {
  as_seen_by, Course, design_to_copy, hand, handing, ids_listed_for, move_on, no_longer_yours,
  Office, opened_trial, retitled,
}
import ./taking_part
import ./trials

with scenarios

test "at any stage, the colleague gets the trial just as it was, and its officer loses it" {
  stage = each(Stage.all)
  play(() => {
    Office { olive, pat, id, .. } = Office(stage: stage)
    before = olive.send(Server.trials.get(id))
    hand(olive, id, "pat")
    after = pat.send(Server.trials.get(id))
    expect after.summary.officer == "Pat" and after.summary.standing.is_its_officer
    expect (after.summary.plan, after.summary.stage, after.code, after.figures)
      == (before.summary.plan, stage, before.code, some(sample_figures()))
    expect design_to_copy(pat, id) == sample_design()
    expect ids_listed_for(pat) == [id] and ids_listed_for(olive).is_empty()

    // She knows the newest version, so it isn't her old screen that's refused.
    seen = as_seen_by(pat, id)
    for call in [
      Server.running.move_to(seen, :locked),
      Server.running.delete(seen),
      Server.handover.hand_over(seen, account_id("olive")),
    ] {
      expect olive.send(call) fails e and e.message == no_longer_yours
    }

    expect olive.send(Server.trials.get(id)) fails e and e.message == no_longer_yours
    expect olive.send(Server.designs.starting_point(id)) fails e and e.message == no_longer_yours
    expect olive.send(Server.designs.update(id, retitled("Mine"))) fails e
      and e.message == no_longer_yours
    pat.send(Server.running.delete(seen))
  })
}

test "a copy can't be saved once its original is handed over, though it can once that's deleted" {
  play(() => {
    Office { olive, pat, id, .. } = Office()
    copying = Server.designs.create(sample_design(), like: id)
    earlier = olive.send(copying)
    hand(olive, id, "pat")
    expect olive.send(copying) fails e and e.message == no_longer_yours
    expect ids_listed_for(olive) == [earlier]

    hand(pat, id, "olive")
    _ = olive.send(copying)
    olive.send(Server.running.delete(as_seen_by(olive, id)))
    _ = olive.send(copying)
    expect ids_listed_for(olive).size == 3
  })
}

test "a handover that can't be made is refused with the reason, and changes nothing" {
  play(() => {
    Office { olive, pat, id, .. } = Office()
    (admin, (ann, ann_id)) = (signed_in("admin"), invited("ann"))
    admin.send(Server.people.set_disabled(account_id("quinn"), true))
    (before, seen) = (olive.send(Server.trials.get(id)), as_seen_by(olive, id))
    for (to, reason) in [
      (ann_id, "is a trainee's"),
      (account_id("quinn"), "has been disabled"),
      (account_id("olive"), "is already yours"),
      (Text("nobody"), "doesn't exist"),
      (Text(""), "doesn't exist"),
    ] {
      expect olive.send(Server.handover.hand_over(seen, to)) fails e and e.message.contains(reason)
    }

    to_pat = handing(olive, id, "pat")
    for stranger in [pat, ann] {
      expect stranger.send(to_pat) fails e and e.kind is :not_found
    }

    expect admin.send(to_pat) fails e and e.message == "Only this trial's officer can do that."
    admin.send(Server.people.set_role(account_id("pat"), :trainee))
    expect olive.send(to_pat) fails e and e.message.contains("is a trainee's")
    expect olive.send(Server.trials.get(id)) == before
  })
}

test "an officer who has been demoted or disabled can't hand her trial over" {
  play(() => {
    (Office { olive, pat, id, .. }, admin) = (Office(), signed_in("admin"))
    to_pat = handing(olive, id, "pat")
    admin.send(Server.people.set_role(account_id("olive"), :trainee))
    expect olive.send(to_pat) fails e and e.kind is :not_found
    admin.send(Server.people.set_role(account_id("olive"), :officer))
    admin.send(Server.people.set_disabled(account_id("olive"), true))
    expect olive.send(to_pat) fails e and e.kind is :signed_out
    expect ids_listed_for(pat).is_empty()
  })
}

test "a handover is refused if its screen missed an edit, a change of stage or a handover" {
  play(() => {
    Office { olive, pat, id, .. } = Office(stage: :draft)
    for change in 0..3 {
      late = handing(olive, id, "quinn")
      match change {
        0 => _ = olive.send(Server.designs.update(id, retitled("Top Field")))
        1 => move_on(olive, id, :open)
        else => {
          hand(olive, id, "pat")
          hand(pat, id, "olive")
        }
      }

      expect olive.send(late) fails e and e.code == "changed_elsewhere"
    }

    // Trainees come and hand in all the time, which doesn't count.
    in_time = handing(olive, id, "quinn")
    _ = Course { officer: olive, id }.trainee("ann", "ABC CBA")
    olive.send(in_time)
  })
}

test "a trial that's handed on and back is still hers after a restart, with its figures" {
  play(() => {
    Office { olive, pat, quinn, id } = Office()
    late = handing(olive, id, "quinn")
    hand(olive, id, "pat")
    expect olive.send(late) fails e and e.message == no_longer_yours
    hand(pat, id, "quinn")
    hand(quinn, id, "olive")
    kill()
    start([])
    expect olive.send(Server.trials.get(id)).figures == sample_figures()
    expect [olive, pat, quinn].map(it => ids_listed_for(it).size) == [1, 0, 0]
  })
}

test "an admin who hands her trial over still stands in, but no longer sees its figures early" {
  play(() => {
    (Office { olive, pat, .. }, admin) = (Office(), signed_in("admin"))
    (id, draft) = (opened_trial(admin), admin.send(Server.designs.create(sample_design())))
    for given in [id, draft] { hand(admin, given, "pat") }
    expect ids_listed_for(admin).has(id) and not ids_listed_for(admin).has(draft)
    for stage in [Stage.locked, :open, :locked, :revealed] {
      expect admin.send(Server.trials.get(id)).figures is none
      move_on(admin, id, stage)
      expect admin.send(Server.designs.starting_point(id)) fails e and e.message == no_longer_yours
      for call in [Server.running.delete(as_seen_by(admin, id)), handing(admin, id, "olive")] {
        expect admin.send(call) fails e and e.message == no_longer_yours
      }
    }

    hand(pat, id, "olive")
    expect design_to_copy(olive, id) == sample_design()
  })
}

test "nobody who has been a trial's officer can join it, though they know its code" {
  play(() => {
    office = Office()
    Office { olive, pat, quinn, id } = office
    joining = Server.taking_part.join(office.course(olive).code())
    hand(olive, id, "pat")
    hand(pat, id, "admin")
    hand(signed_in("admin"), id, "quinn")
    signed_in("admin").send(Server.people.set_role(account_id("olive"), :trainee))
    for officer in [olive, pat, signed_in("admin"), quinn] {
      expect officer.send(joining) fails e
        and e.message == "You've been this trial's officer, so you can't take part in it."
    }
  })
}

test "a colleague who has joined can only be handed the trial once it's revealed" {
  play(() => {
    office = Office()
    (course, pat) = (office.course(office.olive), office.pat)
    _ = pat.send(Server.taking_part.join(course.code()))
    pat.send(course.handing_in("ABC CBA"))
    for stage in [Stage.locked, :revealed] {
      expect hand(office.olive, office.id, "pat") fails e and e.message.contains("has joined")
      course.move_to(stage)
    }

    hand(office.olive, office.id, "pat")
    expect pat.send(Server.trials.get(office.id)).summary.standing.is_its_officer
    expect course.layouts_seen_by(pat) == [sown("ABC CBA")]
  })
}

test "when two handovers race a colleague's joining, one officer is left, and she hasn't joined" {
  play(() => {
    office = Office()
    Office { olive, pat, quinn, id } = office
    handovers = [handing(olive, id, "pat"), handing(olive, id, "quinn")]
    joining = Server.taking_part.join(office.course(olive).code())
    simulate(only: [], () => {
      replies = tasks.map_index(3, i => {
        if i < 2 { olive.post_call(handovers[i]) } else { pat.post_call(joining) }
      })

      worked = replies.map(it => it.status() == 200)
      (to_pat, to_quinn, has_joined) = (worked[0], worked[1], worked[2])
      expect to_pat != to_quinn and has_joined != to_pat
      is_hers = [olive, pat, quinn].map(person => {
        person.send(Server.trials.list()).any(it => it.standing.is_its_officer)
      })

      expect is_hers == [false, to_pat, to_quinn]
    })
  })
}

test "a trial and its figures change hands together, even if the server crashes or its disk fails" {
  play(() => {
    Office { olive, pat, id, .. } = Office()
    (same_call, to_pat) = (olive.with_header("idempotency-key", "k1"), handing(olive, id, "pat"))
    _ = simulate(() => same_call.post_call(to_pat))
    expect ids_listed_for(olive) + ids_listed_for(pat) == [id]
    same_call.send(to_pat)
    expect pat.send(Server.trials.get(id)).figures == sample_figures()
  })
}

test "an invitation isn't deleted once its colleague has a trial, which she gets on accepting" {
  play(() => {
    (Office { olive, id, .. }, admin, since) = (Office(), signed_in("admin"), checkpoint())
    for name in ["rae", "sam"] {
      admin.send(Server.people.invite(name, "{name}@example.com", :officer))
    }

    hand(olive, id, "rae")
    expect admin.send(Server.people.withdraw(account_id("rae"))) fails e
      and e.message.contains("would have no officer")

    to_sam = account_id("sam")
    admin.send(Server.people.withdraw(to_sam))
    anonymous().send(Server.reset.set_password(mailed_code("rae", since), "a-password"))
    rae = signed_in("rae")
    expect rae.send(Server.trials.get(id)).figures == sample_figures()
    expect rae.send(Server.handover.hand_over(as_seen_by(rae, id), to_sam)) fails e
      and e.message == "That account doesn't exist."
  })
}
