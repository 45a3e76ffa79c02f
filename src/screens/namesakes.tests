import tasks
import test_tabs { css, role }
import server/scenarios { TestClient, wait }
import ../account
import ../main { play }
import ../setup/accounts { joined }
import ../setup/courses { Course, opened_trial }
import ../taking_part
import ../trials

with scenarios

fn roster_of(course: Course) -> List<Text> {
  course.officer.open_tab("/trials/{course.id}").texts(css(".roster div"))
}

// They join in this order.
fn trainees_called(course: Course, names: [Str]) -> List<TestClient> {
  List.filled_by(names.size, i => course.trainee("trainee{i}", called: names[i]))
}

test "namesakes have the same numbers on every screen, and in the spreadsheet" with test_tabs {
  set_time_limit(120s)
  play(() => {
    course = Course()
    last = copy trainees_called(course, ["Ann Hale", "Bo Singh", "ann hale", "Ann Hale"])[3]
    expect roster_of(course) == ["Ann Hale", "ann hale (2)", "Ann Hale (3)", "Bo Singh"]

    last.send(course.handing_in("ABC CBA"))
    course.move_to(:locked)
    viewers = [
      (course.officer.open_tab("/trials/{course.id}"), "Ann Hale (3)"),
      (last.open_tab("/trials/{course.id}"), "Ann Hale (3) (you)"),
    ]
    for (tab, name) in viewers {
      expect tab.texts(css("h3")) == [name]
        and tab.is_visible(role(:group, "Ann Hale (3)'s layout"))
    }

    course.move_to(:revealed)
    wait(3s)
    for (tab, name) in viewers {
      expect tab.has_text(css(".whose"), name)
      tab.click(role(:tab, "Group"))
      expect tab.texts(css("tbody button")) == [name]
      tab.click("Download every plot")
      expect tab.downloads()[0].text().lines()[1].replace("\"", "")
        == "Ann Hale (3),1,1,Alder,9.0,-1.0,8.0,"
    }

    alone = Course { ..course, id: opened_trial(course.officer) }
    _ = last.send(Server.taking_part.join(alone.code()))
    expect roster_of(alone) == ["Ann Hale"] and last.send(Server.account.my_name()) == "Ann Hale"
  })
}

test "a name that has been given out with its number is numbered in turn" with test_tabs {
  play(() => {
    course = Course()
    _ = trainees_called(course, ["Ann Hale", "Ann Hale", "Ann Hale (2)"])
    expect roster_of(course) == ["Ann Hale", "Ann Hale (2)", "Ann Hale (2) (2)"]
    expect course.officer.open_tab("/trials/{course.id}").texts(css(".roster .avatar"))
      == ["AH", "A2", "A2"]
  })
}

fn name_given_to(trainee: TestClient, course: Course) -> Text {
  trainees = trainee.send(Server.trials.get(course.id)).trainees
  copy (trainees.first_where(it => it.is_me) else panic("they've joined")).name
}

test "a later joiner changes nobody's number, even if the server's clock is set back" {
  play(() => {
    course = Course()
    (older_account, first) = (joined("one", called: "Ann"), joined("two", called: "Ann"))
    _ = first.send(Server.taking_part.join(course.code()))
    scenarios.move_clock(each(0s, -30s, -2h))
    _ = older_account.send(Server.taking_part.join(course.code()))
    _ = first.send(Server.taking_part.join(course.code()))
    expect name_given_to(first, course) == "Ann"
      and name_given_to(older_account, course) == "Ann (2)"
  })
}

test "namesakes who join at the same time each keep the name that they first saw" {
  play(() => {
    course = Course()
    trainees = ["one", "two", "three"].map(name => joined(name, called: "Ann"))
    joining = Server.taking_part.join(course.code())
    simulate(only: [], () => {
      first_seen = tasks.map(trainees, trainee => {
        _ = trainee.send(joining)
        name_given_to(trainee, course)
      })

      expect first_seen.sorted() == ["Ann", "Ann (2)", "Ann (3)"]
      expect trainees.map(it => name_given_to(it, course)) == first_seen
    })
  })
}
