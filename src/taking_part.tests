import tasks
import server/scenarios
import ../share/samples { in_blocks, sample_design, sample_figures, sown }
import ./designs
import ./main { play }
import ./running
import ./setup/accounts { invited, joined, signed_in }
import ./setup/courses { as_seen_by, Course, move_on }
import ./trials

with scenarios

test "a code lets a trainee in once, however it's typed" {
  play(() => {
    (course, ann) = (Course(), joined("ann"))
    expect ann.send(Server.trials.get(course.id)) fails e and e.kind is :not_found
    expect ann.send(Server.taking_part.join("")) fails e and e.kind is :invalid

    code = course.code()
    expect ann.send(Server.taking_part.join(" {code[..4]}-{code[4..]} ".lower_ascii())) == course.id
    expect ann.send(Server.taking_part.join(code)) == course.id
    seen = ann.send(Server.trials.get(course.id))
    expect seen.summary.trainee_count == 1 and seen.code is none
  })
}

test "nobody joins a draft, or a trial whose figures they set" {
  play(() => {
    course = Course()
    expect course.officer.send(Server.taking_part.join(course.code())) fails e
      and e.kind is :forbidden
    expect course.officer.send(course.handing_in("ABC CBA")) fails e and e.kind is :forbidden

    draft = Course { ..course, id: course.officer.send(Server.designs.create(sample_design())) }
    expect joined("ann").send(Server.taking_part.join(draft.code())) fails e and e.kind is :invalid
  })
}

test "those who run a trial are told why they can't join it, or hand in without joining" {
  play(() => {
    course = Course()
    expect course.officer.send(Server.taking_part.join(course.code())) fails e
      and e.message == "You set this trial's figures, so you can't take part in it."
    expect signed_in("admin").send(course.handing_in("ABC CBA")) fails e
      and e.message == "Only those who have joined this trial can hand in a layout."
  })
}

test "a layout that isn't acceptable is refused with the reason, and the last one stands" {
  play(() => {
    course = Course()
    ann = course.trainee("ann", "ABC CBA")
    for (letters, reason) in [
      ("AAA BBC", "Every variety needs 2 plots, but Alder has 3."),
      ("ABC", "Sow each of the field's 6 plots."),
      ("ABD ABD", "Sow only this trial's varieties."),
    ] {
      expect ann.send(course.handing_in(letters, replacing: "ABC CBA")) fails e
        and e.message == reason
    }

    expect course.layouts_seen_by(ann) == [sown("ABC CBA")]
    expect joined("mal").send(course.handing_in("ABC CBA")) fails e and e.kind is :not_found
  })
}

test "a layout is handed in with its blocks, which the next one replaces or removes" {
  play(() => {
    course = Course()
    ann = course.trainee("ann", "ABC CBA in 111 222")
    expect course.blocks_seen_by(ann) == [in_blocks("111 222")]
    ann.send(course.handing_in("ABC CBA in 122 112", replacing: "ABC CBA in 111 222"))
    expect course.blocks_seen_by(ann) == [in_blocks("122 112")]

    // A screen is out of date even if only the blocks have changed.
    expect ann.send(course.handing_in("ABC CBA", replacing: "ABC CBA in 111 222")) fails e
      and e.code == "changed_elsewhere"
    ann.send(course.handing_in("AAB BCC", replacing: "ABC CBA in 122 112"))
    expect course.blocks_seen_by(ann) == [in_blocks("")]
  })
}

test "blocks that aren't acceptable are refused with the reason, and the last layout stands" {
  play(() => {
    course = Course()
    ann = course.trainee("ann", "CBA ABC in 122 112")
    for (offer, reason) in [
      ("AAB BCC in 111 222", "Block 1 has Alder twice"),
      ("ABC ABC in 112 221", "Block 1 isn't in one piece"),
      ("ABC CBA in 111 122", "block 1 has 4"),
      ("ABC CBA in 111 333", "There's no block 2"),
      ("ABC CBA in 111 ...", "row 2, column 1 has none"),
      ("ABC CBA in 111", "row 2, column 1 has none"),
    ] {
      expect ann.send(course.handing_in(offer, replacing: "CBA ABC in 122 112")) fails e
        and e.message.contains(reason)
    }

    expect course.layouts_seen_by(ann) == [sown("CBA ABC")]
    expect course.blocks_seen_by(ann) == [in_blocks("122 112")]
  })
}

test "a layout can be replaced while the trial is open, but not from an old screen" {
  play(() => {
    course = Course()
    ann = course.trainee("ann", "ABC ABC")
    second_try = course.handing_in("ABC CBA", replacing: "ABC ABC")
    course.move_to(:locked)
    expect ann.send(second_try) fails e and e.message.contains("came too late")
    course.move_to(:open)
    ann.send(second_try)
    expect ann.send(course.handing_in("AAB BCC", replacing: "ABC ABC")) fails e
      and e.code == "changed_elsewhere"
    expect course.layouts_seen_by(ann) == [sown("ABC CBA")]
  })
}

test "the others' layouts come out at the lock, and the figures at the reveal" {
  play(() => {
    course = Course()
    (_, ann) = (course.trainee("bo", "ABC CBA"), course.trainee("ann", "ABC ABC"))
    expect course.layouts_seen_by(ann) == [sown("ABC ABC")]
      and course.layouts_seen_by(course.officer).is_empty()
    expect ann.send(Server.trials.get(course.id)).figures is none

    course.move_to(:locked)
    expect course.layouts_seen_by(ann) == [sown("ABC ABC"), sown("ABC CBA")]
    expect ann.send(Server.trials.get(course.id)).figures is none

    course.move_to(:revealed)
    expect ann.send(Server.trials.get(course.id)).figures == sample_figures()
    expect joined("mal").send(Server.trials.get(course.id)) fails e and e.kind is :not_found
  })
}

test "those who take part can't run the trial, even if they're officers, and it's never deleted" {
  play(() => {
    course = Course()
    (omar, _) = invited("omar", :officer)
    _ = omar.send(Server.taking_part.join(course.code()))
    deleting = Server.running.delete(as_seen_by(omar, course.id))
    for person in [omar, course.trainee("ann")] {
      expect move_on(person, course.id, :locked) fails e and e.kind is :forbidden
      expect person.send(deleting) fails e and e.kind is :forbidden
      expect person.send(Server.designs.get(course.id)) fails e and e.kind is :forbidden
      expect person.send(Server.trials.get(course.id)).figures is none
    }

    expect course.officer.send(deleting) fails e and e.message.contains("Someone has joined")
  })
}

test "when layouts race the lock, just those that were accepted are in the trial" {
  play(() => {
    course = Course()
    trainees = ["ann", "bo", "cy"].map(name => course.trainee(name))
    locking = Server.running.move_to(as_seen_by(course.officer, course.id), :locked)
    simulate(only: [], () => {
      replies = tasks.map_index(4, i => {
        if i < 3 {
          trainees[i].post_call(course.handing_in("ABC CBA"))
        } else {
          course.officer.post_call(locking)
        }
      })

      seen = course.officer.send(Server.trials.get(course.id))
      expect seen.summary.stage is :locked
      expect seen.trainees.map(it => it.has_handed_in) == replies[..3].map(it => it.status() == 200)
    })
  })
}

test "a layout is saved once, even if the server crashes or its disk fails" {
  play(() => {
    course = Course()
    ann = course.trainee("ann")
    same_call = ann.with_header("idempotency-key", "first-layout")
    _ = simulate(() => same_call.post_call(course.handing_in("ABC CBA")))
    same_call.send(course.handing_in("ABC CBA"))
    expect course.layouts_seen_by(ann) == [sown("ABC CBA")]
  })
}
