// Two varieties whose names look the same.
import calls { Edit }
import test_tabs { css }
import server/scenarios
import ../../share/design { Design }
import ../../share/samples { terraced_design }
import ../account { signed_in }
import ../designs
import ../main { play }
import ../trials

with scenarios

const refusal = "Give each variety a different name."

const look_alikes: List<Text> = [
  "KWS  Zyatt",
  "KWS\u{a0}Zyatt",
  "KWS Zy\u{200b}att",
  "KWS Zy\u{ad}att",
]

fn zyatt_beside(name: Str) -> Design {
  var design = terraced_design()
  design.varieties[0].name = "KWS Zyatt"
  design.varieties[1].name = name
  design
}

test "the server refuses a name that looks like another variety's" {
  play(() => {
    officer = signed_in("admin")
    saved = zyatt_beside("KWS Zyatt 2")
    id = officer.send(Server.designs.create(saved))
    for design in look_alikes.map(it => zyatt_beside(it)) {
      expect officer.send(Server.designs.create(design)) fails e and e.message == refusal
      expect officer.send(Server.designs.create(design, like: id)) fails e and e.message == refusal
      expect officer.send(Server.designs.update(id, Edit.of(saved, design))) fails e
        and e.message == refusal
    }

    _ = officer.send(Server.designs.update(id, Edit.of(saved, zyatt_beside("KWSZyatt"))))
    expect officer.send(Server.trials.list()).size == 1
  })
}

test "every design form says so" with test_tabs {
  address = each("/new", "/new?like=ID", "/trials/ID/edit")
  play(() => {
    officer = signed_in("admin")
    id = officer.send(Server.designs.create(terraced_design()))
    tab = officer.open_tab(address.replace("ID", id))
    if address == "/new" { tab.click("Fill in an example") }
    tab.type("Name of A", "KWS Zyatt")
    for name in look_alikes {
      tab.type("Name of B", name)
      tab.click("Save draft")
      expect tab.texts(css(".form-error")) == [refusal]
    }

    tab.type("Name of B", "KWS Zyatt 2")
    tab.click("Save draft")
    expect tab.is_visible("Open to trainees")
  })
}
