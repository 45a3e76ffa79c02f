import calls { Edit }
import server/access_test { Customer }
import server/scenarios { anonymous }
import server/two_worlds
import ../share/design { Design }
import ../share/field { Clue, Feature, Place }
import ../share/plan { Tonnes }
import ../share/samples { sample_design }
import ./designs
import ./handover
import ./main { play }
import ./people
import ./running
import ./setup/accounts { invited, joined, signed_in }
import ./setup/courses { as_seen_by, Course, opened_trial }
import ./taking_part

// This fails if a user can see or change what's another's, or use what's only for staff. It finds
// each export by itself.
test "each route keeps users apart" with scenarios {
  set_time_limit(5m)
  access_test.run(play, set_up_users, [
    :shared("/_calls/account/join"),
    :shared("/_calls/reset/*"),
    :shared_input("/_calls/taking_part/join", "code"),
  ])
}

// The test above lets a `:shared` route send anything. This one plays a scene twice, changing only
// a secret, and fails if any route then sends an outsider something different.
test "only staff can tell what a member's email address is" with scenarios {
  set_time_limit(5m)
  two_worlds.run(play, worlds => {
    (admin, (bo, _)) = (signed_in("admin"), invited("bo"))
    _ = worlds.secretly_either(
      owner: admin,
      outsiders: [bo, anonymous()],
      () => admin.post_call(Server.people.invite("Ann", "ann@example.com", :trainee)),
      () => admin.post_call(Server.people.invite("Ann", "amy@example.com", :trainee)),
    )

    course = Course { officer: admin, id: opened_trial(admin) }
    _ = bo.send(Server.taking_part.join(course.code()))
    bo.send(course.handing_in("ABC CBA"))
  })
}

test "nobody else can tell a trial's figures before the reveal, even once it's locked"
    with scenarios {
  set_time_limit(5m)
  is_locked = each(false, true)
  two_worlds.run(play, worlds => {
    ((olga, _), (omar, _)) = (invited("olga", :officer), invited("omar", :officer))
    (ann, admin) = (joined("ann"), signed_in("admin"))
    course = Course { officer: olga, id: olga.send(Server.designs.create(sample_design())) }
    _ = worlds.secretly_either(
      owner: olga,
      outsiders: [ann, omar, admin],
      () => olga.post_call(Server.designs.update(course.id, with_first_figures(3.3))),
      () => olga.post_call(Server.designs.update(course.id, with_first_figures(9.9))),
    )

    course.move_to(:open)
    for outsider in [ann, omar, admin] {
      _ = outsider.send(Server.taking_part.join(course.code()))
      outsider.send(course.handing_in("ABC CBA"))
    }

    if is_locked { course.move_to(:locked) }
  })
}

fn with_first_figures(figure: Tonnes) -> Edit<Design> {
  var design = sample_design()
  design.varieties[0].true_yield = figure
  design.soil[0][0] = figure
  Edit.of(sample_design(), design)
}

test "nobody else can tell what a layout is while the trial is open" with scenarios {
  set_time_limit(5m)
  two_worlds.run(play, worlds => {
    course = Course()
    (ann, bo) = (course.trainee("ann"), course.trainee("bo", "AAB BCC"))
    _ = worlds.secretly_either(
      owner: ann,
      outsiders: [bo, course.officer],
      () => ann.post_call(course.handing_in("ABC CBA")),
      () => ann.post_call(course.handing_in("ABC ABC")),
    )
  })
}

test "nobody else can tell whether a layout has blocks while the trial is open" with scenarios {
  set_time_limit(5m)
  two_worlds.run(play, worlds => {
    course = Course()
    (ann, bo) = (course.trainee("ann"), course.trainee("bo", "ABC CBA in 122 112"))
    _ = worlds.secretly_either(
      owner: ann,
      outsiders: [bo, course.officer],
      () => ann.post_call(course.handing_in("ABC CBA in 111 222")),
      () => ann.post_call(course.handing_in("ABC CBA")),
    )
  })
}

test "nobody else, not even an admin, can tell what's handed in after a reopening" with scenarios {
  set_time_limit(5m)
  two_worlds.run(play, worlds => {
    course = Course()
    (ann, bo) = (course.trainee("ann"), course.trainee("bo"))
    course.move_to(:locked)
    course.move_to(:open)
    _ = worlds.secretly_either(
      owner: ann,
      outsiders: [bo, course.officer, signed_in("admin")],
      () => ann.post_call(course.handing_in("ABC CBA", reasoning: "It shares out the slope.")),
      () => ann.post_call(course.handing_in("ABC ABC", reasoning: "Strips are easy.")),
    )

    // In one world, this guess is right.
    _ = bo.post_call(course.handing_in("ABC CBA"))
  })
}

// List what a lower role may use after `except`, so that a route that's added later is refused too.
const only_for_admins = """
  /_calls/people/* except /_calls/people/list /_calls/people/invite /_calls/people/withdraw
  /_calls/people/set_disabled
  """

// This is called for each of two users, on one server. If the test can't make an export work, it
// prints a line to add here, and a release waits for that.
fn set_up_users(name: Str) -> Customer {
  (user, signed_out, admin) = (joined(name), joined("old-{name}"), signed_in("admin"))
  expect signed_out.post("/_calls/sign_out", "").status() == 204
  ((clerk, _), (leaver, leaver_id)) =
    (invited("clerk-{name}", :officer), invited("left-{name}", :officer))

  course = Course {
    officer: clerk,
    id: opened_trial(clerk, Design { ..sample_design(), title: name }),
  }

  for trainee in [copy user, copy leaver] {
    _ = trainee.send(Server.taking_part.join(course.code()))
    trainee.send(course.handing_in("ABC CBA"))
  }

  // The test can't work out the later stages by itself, or what to copy, or the other clues.
  finished = Course { officer: clerk, id: opened_trial(clerk) }
  finished.lock_and_reveal()
  _ = clerk.send(Server.designs.starting_point(finished.id))
  for place in Place.all {
    clues = Feature.all.map(feature => Clue { feature, place })
    design = Design { ..sample_design(), clues }
    draft_id = clerk.send(Server.designs.create(design, like: finished.id))
    _ = clerk.send(Server.designs.update(draft_id, Edit.of(design, Design {
      ..design,
      title: name,
    })))
  }

  clerk.send(Server.running.delete(as_seen_by(clerk, opened_trial(clerk))))
  clerk.send(Server.handover.hand_over(as_seen_by(clerk, opened_trial(clerk)), leaver_id))
  Customer {
    people: [user],
    staff: [copy admin, copy clerk],
    staff_only: [
      "/_calls/people/*", "/_calls/designs/*", "/_calls/running/*", "/_calls/handover/*",
    ],
    refused: [(signed_out, "/_calls/account/my_name"), (clerk, only_for_admins)],
    leavers: [(leaver, admin.new_call(Server.people.set_disabled(leaver_id, true)))],
  }
}
