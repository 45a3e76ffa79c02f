// Two varieties whose names look the same.
import calls { Edit }
import test_tabs { css }
import server/backend
import server/http
import server/saved_state
import server/scenarios { TestClient, kill, start, wait }
import server/verbs { Verbs }
import ../../share/design { Design }
import ../../share/samples { terraced_design }
import ../designs
import ../main { play, scene_settings }
import ../routes
import ../setup/accounts { signed_in }
import ../setup/courses { Course, move_on, newest_design }
import ../state { database, store_options }
import ../trials

with scenarios

const refusal = "Give each variety a different name."

const look_alikes: List<Text> = [
  "KWS  Zyatt",
  "KWS\u{a0}Zyatt",
  "KWS Zy\u{200b}att",
  "KWS Zy\u{ad}att",
]

fn zyatt_beside(name: Str) -> Design {
  var design = terraced_design()
  design.varieties[0].name = "KWS Zyatt"
  design.varieties[1].name = name
  design
}

test "the server refuses a name that looks like another variety's" {
  play(() => {
    officer = signed_in("admin")
    saved = zyatt_beside("KWS Zyatt 2")
    id = officer.send(Server.designs.create(saved))
    for design in look_alikes.map(it => zyatt_beside(it)) {
      expect officer.send(Server.designs.create(design)) fails e and e.message == refusal
      expect officer.send(Server.designs.create(design, like: id)) fails e and e.message == refusal
      expect officer.send(Server.designs.update(id, Edit.of(saved, design))) fails e
        and e.message == refusal
    }

    _ = officer.send(Server.designs.update(id, Edit.of(saved, zyatt_beside("KWSZyatt"))))
    expect officer.send(Server.trials.list()).size == 1
  })
}

test "every design form says so" with test_tabs {
  address = each("/new", "/new?like=ID", "/trials/ID/edit")
  play(() => {
    officer = signed_in("admin")
    id = officer.send(Server.designs.create(terraced_design()))
    tab = officer.open_tab(address.replace("ID", id))
    if address == "/new" { tab.click("Fill in an example") }
    tab.type("Name of A", "KWS Zyatt")
    for name in look_alikes {
      tab.type("Name of B", name)
      tab.click("Save draft")
      expect tab.texts(css(".form-error")) == [refusal]
    }

    tab.type("Name of B", "KWS Zyatt 2")
    tab.click("Save draft")
    expect tab.is_visible("Open to trainees")
  })
}

// Stands in for an earlier release, by saving a name without the check on a design.
fn lax_server() {
  with saved_state.Store = database.open(store_options) {
    http.serve(
      "127.0.0.1",
      scenarios.port,
      routes.config(),
      routes.identify,
      backend.error_response,
      store: database.upkeep(),
      router => { router.write("POST /double-the-space/:id", double_the_space) },
    )
  }
}

fn double_the_space(officer: http.SignedIn<Text>, id: Str) {
  database.change(officer, (db, _) => {
    _ = db.trials.update(id, it => { it.plan.varieties[1] = "KWS  Zyatt" })
  })
}

fn either_server() -> u8 {
  if Env.get("LAX") == "yes" {
    lax_server() catch _ { return 1 }
    0
  } else {
    main.main()
  }
}

// The scene gets an officer, and a draft of hers that an earlier release saved.
fn play_upgraded(scene: fn(TestClient, Text)) {
  scenarios.run(either_server, settings: scene_settings(), () => {
    officer = signed_in("admin")
    id = officer.send(Server.designs.create(zyatt_beside("Birch")))
    kill()
    start(["LAX=yes"])
    expect officer.post("/double-the-space/{id}", "").status() == 204
    kill()
    start(["LAX=no"])
    scene(officer, id)
  })
}

test "a trial that was saved with such names still runs" with test_tabs {
  play_upgraded((officer, id) => {
    course = Course { id, officer }
    course.move_to(:open)
    kill()
    start([])
    tab = course.trainee("ann", "ABC CBA").open_tab("/trials/{course.id}")
    course.lock_and_reveal()
    wait(3s)
    expect tab.texts(css(".averages b")) == ["9.60", "9.30", "9.00"]
  })
}

test "its design can be edited or copied, and saves once one of the names is changed"
    with test_tabs {
  is_copy = each(false, true)
  play_upgraded((officer, id) => {
    if is_copy { move_on(officer, id, :open) }
    tab = officer.open_tab(if is_copy { "/new?like={id}" } else { "/trials/{id}/edit" })
    if is_copy { tab.click("Show me") }
    expect tab.value("Name of A") == "KWS Zyatt" and tab.value("Name of B") == "KWS  Zyatt"
    tab.click("Save draft")
    expect tab.texts(css(".form-error")) == [refusal]
    tab.type("Name of B", "KWS Extase")
    tab.click("Save draft")
    expect newest_design(officer) == zyatt_beside("KWS Extase")
  })
}
