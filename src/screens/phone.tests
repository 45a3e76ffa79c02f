// These use the widest words that are accepted, which have no space to break at.
import test_tabs { BrowserTab, css }
import server/scenarios
import ../../share/design { Design, VarietyDesign }
import ../../share/plan { Tonnes }
import ../../share/samples { sample_design }
import ../account { signed_in }
import ../main { play }
import ../running { opened_trial }
import ../taking_part { Course }
import ./reveal { revealed_tab }

with scenarios

const phone_width = 390

// Each variety is truly 0.1 worse than the last. Sown in `strips`, they make both wrong pairs and
// dead heats, and the widest figures that there can be.
fn long_named_design() -> Design {
  Design {
    ..sample_design(),
    crop: "W".repeat(30),
    varieties: List.filled_by(8, i => VarietyDesign {
      name: "{"W".repeat(29)}{i}",
      true_yield: Tonnes.units(999 - i),
    }),
    soil: List.filled_by(
      8,
      row => List.filled(8, if row == 0 { -20.0 } else if row == 1 { -19.9 } else { 20.0 }),
    ),
  }
}

const strips = "AAAAAAAA BBBBBBBB CCCCCCCC DDDDDDDD EEEEEEEE FFFFFFFF GGGGGGGG HHHHHHHH"

fn scrolls_sideways(tab: BrowserTab) -> Bool { tab.overflows_horizontally(css("html")) }

fn has_every_harvest_in_view(tab: BrowserTab) -> Bool {
  table = tab.bounding_box(css(".halves"))
  harvests = tab.bounding_boxes(css("tbody td:last-child b"))
  harvests.size == 8 and harvests.all(it => it.x + it.width <= table.x + table.width + 0.5)
}

test "long names neither make a phone scroll sideways, nor hide the Harvest column" with test_tabs {
  set_time_limit(120s)
  play(() => {
    officer = signed_in("admin")
    tab = revealed_tab(
      Course { id: opened_trial(officer, long_named_design()), olga: officer },
      strips,
    )
    tab.resize(phone_width, 800)
    expect not scrolls_sideways(tab)
    expect has_every_harvest_in_view(tab)
    tab.click("Trials")
    expect not scrolls_sideways(tab)
  })
}
