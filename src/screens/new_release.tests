// Unsent work waits on people's devices while a new release goes out. The names and the JSON here
// are what earlier releases stored, so that work is lost if the page stops using them.
import test_tabs { BrowserTab, css }
import server/scenarios { kill, start }
import ../../share/samples { in_blocks, sown, terraced_design }
import ../designs
import ../main { play }
import ../running
import ../setup/courses { as_seen_by, course_on }
import ../setup/tabs { blocks_of, field_of, fields_of, why, work_on }

with scenarios

const stored_sowing =
  `{"plots":[0,1,2,null,null,null],"marks":[1,2,2,1,1,2],"reasoning":"Half done"}`

test "an unsent layout from an earlier release comes back, and handed-in ones are as they were"
    with test_tabs {
  play(() => {
    course = course_on(terraced_design())
    _ = (course.trainee("ann", "ABC CBA"), course.trainee("bo", "ABA CBC in 112 122"))
    tab = course.trainee("cy").open_tab("/")
    tab.store(:local, "sowing {course.id}", stored_sowing)
    kill()
    start([])
    tab.visit("/trials/{course.id}")
    expect field_of(tab) == "ABC..."
      and blocks_of(tab) == "122112"
      and tab.value(why) == "Half done"

    course.move_to(:locked)
    expect course.layouts_seen_by(course.officer) == [sown("ABC CBA"), sown("ABA CBC")]
    expect course.blocks_seen_by(course.officer) == [in_blocks(""), in_blocks("112 122")]
  })
}

// Stet finds a form's draft by its place, and only puts it back if the form has the same key.
fn has_draft(tab: BrowserTab, place: Str, form_key: Str) -> Bool {
  tab.stored_keys(:unsent).filter_map(key => tab.stored(:unsent, key)).any(draft => {
    draft.contains("\"place\":\"{place}\"") and draft.contains("\"key\":\"{form_key}[")
  })
}

test "unsaved designs are kept under the names that earlier releases gave them, and come back"
    with test_tabs {
  play(() => {
    officer = course_on(terraced_design()).officer
    creating = Server.designs.create(terraced_design())
    (draft_id, deleted_id) = (officer.send(creating), officer.send(creating))
    addresses: List<Text> = ["/new", "/trials/{draft_id}/edit", "/new?like={deleted_id}"]
    tab = officer.open_tab("/")
    left = addresses.map(address => {
      tab.visit(address)
      work_on(tab)
      fields_of(tab)
    })

    tab.click("Trials")
    officer.send(Server.running.delete(as_seen_by(officer, deleted_id)))
    expect has_draft(tab, "/new#like none", "null")
    expect has_draft(tab, "/trials/{draft_id}/edit#design", draft_id)
    expect has_draft(tab, "/new#like {deleted_id}", deleted_id)
    expect tab.stored(:unsent, "originals")?.starts_with("\{\"{deleted_id}\":") == true

    kill()
    start([])
    tab.reload()
    expect tab.texts(css(".unsaved-copy b")) == ["Top Field"]
    for i, address in addresses {
      tab.visit(address)
      expect fields_of(tab) == left[i]
    }
  })
}
