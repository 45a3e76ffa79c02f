// A tab that an officer has left open may be on the projector when she opens the trial elsewhere.
import test_tabs { BrowserTab, css, role }
import server/scenarios { wait }
import ../../share/design { Design }
import ../../share/samples { sample_design }
import ../account { signed_in }
import ../designs
import ../main { play }
import ../running { move_on }

with scenarios

// Any bonus, true yield or harvest of this design has one of `telltales` in it, as has the bonus
// that the tests type.
fn telltale_design() -> Design {
  var design = Design { ..sample_design(), soil: List.filled(2, List.filled(3, 13.3)) }
  for edit variety in design.varieties { variety.true_yield = 42.4 }
  design
}

const telltales = ["13.3", "42.4", "55.7", "17.7"]

fn shows_a_figure(tab: BrowserTab) -> Bool { telltales.any(it => tab.screen().contains(it)) }

test "an edit form stops showing the figures when its trial is opened in another tab"
    with test_tabs {
  play(() => {
    officer = signed_in("admin")
    id = officer.send(Server.designs.create(telltale_design()))
    tab = officer.open_tab("/trials/{id}/edit")
    tab.type("Bonus in row 1, column 1", "17.7")
    other = officer.open_tab("/trials/{id}")
    for label in ["Open to trainees", "Open it"] { other.click(label) }
    wait(5s)
    expect not shows_a_figure(tab)
    expect tab.is_visible("This trial has been opened, so its design can't change.")
    expect officer.send(Server.designs.starting_point(id))?.design == telltale_design()

    tab.click("Go to the trial")
    expect tab.address() == "/trials/{id}" and not shows_a_figure(tab)
  })
}
