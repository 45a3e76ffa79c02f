// What becomes of work that's only on the device, when people come and go there.
import test_tabs { BrowserTab, css, open_tab }
import server/scenarios { wait }
import ../../share/samples { in_blocks, sample_design, sown, terraced_design }
import ../designs
import ../main { play }
import ../setup/accounts {
  invited, joined, outlast_the_session, reset_by_form, sign_in_by_form, signed_in,
}
import ../setup/courses { Course, move_on, Office }
import ../setup/tabs { blocks_of, field_of, fields_of, type_layout, why, work_on }

with scenarios

fn sow_and_explain(tab: BrowserTab) {
  type_layout(tab, "abccba")
  tab.type(why, "Across the slope")
}

test "a trainee's unsent work is back when she signs in after her session has ended"
    with test_tabs {
  play(() => {
    course = Course()
    tab = course.trainee("ann").open_tab("/trials/{course.id}")
    sow_and_explain(tab)
    outlast_the_session()
    tab.reload()
    sign_in_by_form(tab, "ann", "a-password")
    expect field_of(tab) == "ABCCBA" and tab.value(why) == "Across the slope"
    expect tab.is_visible("Every variety has its share. It's ready to hand in.")
    tab.click("Trials")
    expect tab.is_visible("Waiting for your layout")
  })
}

test "a trainee's unsent work is back after she has reset her password" with test_tabs {
  play(() => {
    office = Office(design: terraced_design())
    course = office.course(office.olive)
    tab = course.trainee("ann").open_tab("/trials/{course.id}")
    sow_and_explain(tab)
    for label in ["Mark blocks", "Blocks along the rows"] { tab.click(label) }
    outlast_the_session()
    tab.click("Forgot your password?")
    reset_by_form(tab, "ann")
    sign_in_by_form(tab, "ann", "another-password")
    tab.click("Terraces")
    expect field_of(tab) == "ABCCBA" and blocks_of(tab) == "111222"
    expect tab.value(why) == "Across the slope"

    tab.click("Hand in")
    olive = signed_in("olive")
    move_on(olive, course.id, :locked)
    expect course.layouts_seen_by(olive) == [sown("ABC CBA")]
    expect course.blocks_seen_by(olive) == [in_blocks("111 222")]
  })
}

test "an officer who resets her password while she's signed in keeps her design" with test_tabs {
  play(() => {
    tab = Office().olive.open_tab("/new")
    tab.click("Fill in an example")
    left = fields_of(tab)
    tab.visit("/forgot-password")
    reset_by_form(tab, "olive")
    sign_in_by_form(tab, "olive", "another-password")
    tab.click("New trial")
    expect fields_of(tab) == left
  })
}

type Unsent = layout | new_design | edited_design

// `author` has a tab open with that work in it. `other` is someone who might use it next.
data Desk { tab: BrowserTab, author: Text, other: Text, untouched: List<Text> }

fn work_shown(tab: BrowserTab) -> List<Text> { fields_of(tab) + [field_of(tab)] }

fn desk_with(unsent: Unsent) -> Desk {
  course = Course()
  if unsent is :layout {
    _ = course.trainee("bo")
    tab = course.trainee("ann").open_tab("/trials/{course.id}")
    untouched = work_shown(tab)
    sow_and_explain(tab)
    return Desk { tab, author: "ann", other: "bo", untouched }
  }

  draft_id = course.officer.send(Server.designs.create(sample_design()))
  tab = course.officer.open_tab(
    if unsent is :new_design { "/new" } else { "/trials/{draft_id}/edit" }
  )
  untouched = work_shown(tab)
  work_on(tab)
  Desk { tab, author: "olga", other: "admin", untouched }
}

type Leaving = session_ends | session_ends_and_reload | sign_out | sign_out_in_another_tab

test "unsent work comes back to its author unless she signed out, and never to anyone else"
    with test_tabs {
  set_time_limit(5m)
  (unsent, leaving, is_author_next) = (each(Unsent.all), each(Leaving.all), each(true, false))
  play(() => {
    Desk { tab, author, other, untouched } = desk_with(unsent)
    (address, left) = (tab.address(), work_shown(tab))
    tab.set_allowed(:dialogs, true)
    match leaving {
      :session_ends => outlast_the_session()
      :session_ends_and_reload => {
        outlast_the_session()
        tab.reload()
      }
      :sign_out => tab.click("Sign out")
      :sign_out_in_another_tab => open_tab("/", browser: author).click("Sign out")
    }

    wait(1m)
    expect not shows_the_words(tab)
    sign_in_by_form(tab, if is_author_next { author } else { other }, "a-password")
    if tab.address() != address { tab.visit(address) }
    wait(2s)
    if is_author_next and leaving is :session_ends | :session_ends_and_reload {
      expect work_shown(tab) == left
    } else if is_author_next or unsent is not :edited_design {
      expect work_shown(tab) == untouched and not shows_the_words(tab)
    } else {
      expect tab.has_text(css("h1"), "you haven't joined it") and not shows_the_words(tab)
    }
  })
}

type Renewal = reset | reset_in_another_tab | reset_after_session_ends | change

test "no way of getting a new password loses unsent work" with test_tabs {
  set_time_limit(5m)
  (unsent, renewal) = (each(Unsent.all), each(Renewal.all))
  play(() => {
    Desk { tab, author, .. } = desk_with(unsent)
    (address, left) = (tab.address(), work_shown(tab))
    if renewal is :change {
      tab.click("Your account")
      tab.type("Current password", "a-password")
      tab.type("New password", "another-password")
      tab.click("Change password")
    } else {
      if renewal is :reset_after_session_ends { outlast_the_session() }
      resetting = if renewal is :reset_in_another_tab {
        open_tab("/", browser: author)
      } else {
        tab
      }

      resetting.visit("/forgot-password")
      reset_by_form(resetting, author)
      sign_in_by_form(resetting, author, "another-password")
    }

    tab.visit(address)
    wait(2s)
    expect work_shown(tab) == left
  })
}

// A notice could quote them, even if no field has them.
fn shows_the_words(tab: BrowserTab) -> Bool {
  ["Across the slope", "Top Field"].any(words => tab.screen().contains(words))
}

test "a sign-out also erases a design whose save never got through" with test_tabs {
  set_time_limit(120s)
  play(() => {
    tab = signed_in("admin").open_tab("/new")
    tab.click("Fill in an example")
    tab.type("Title", "Top Field")
    tab.set_allowed(:dialogs, true)
    tab.set_network(:offline)
    for label in ["Save draft", "Sign out"] { tab.click(label) }
    wait(1m)
    tab.set_network(:ok)
    tab.visit("/new")
    sign_in_by_form(tab, "admin", "a-password")
    expect not shows_the_words(tab) and tab.stored_keys(:unsent).is_empty()
  })
}

test "someone who resets her password at an officer's browser gets neither her account nor her design"
    with test_tabs {
  set_time_limit(3m)
  next = each("ann", "olga")
  play(() => {
    Desk { tab, untouched, .. } = desk_with(:new_design)
    (left, _) = (work_shown(tab), invited("ann", :officer))
    resetting = open_tab("/forgot-password", browser: "olga")
    reset_by_form(resetting, "ann")
    expect resetting.is_visible("Sign in") and not resetting.is_visible("Sign out")
    wait(1m)
    expect not shows_the_words(tab)
    resetting.visit("/new")
    expect resetting.is_visible("Sign in") and not shows_the_words(resetting)

    tab.close()
    sign_in_by_form(resetting, next, if next == "ann" { "another-password" } else { "a-password" })
    wait(2s)
    expect work_shown(resetting) == if next == "ann" { untouched } else { left }
  })
}

// test/shared_computer.py looks in the browser's own storage too.
test "an unsaved design is gone for good once another account has signed in there" with test_tabs {
  set_time_limit(3m)
  unsent = each(Unsent.new_design, :edited_design)
  play(() => {
    Desk { tab, author, untouched, .. } = desk_with(unsent)
    address = tab.address()
    tab.set_allowed(:dialogs, true)
    outlast_the_session()
    _ = joined("ann")
    sign_in_by_form(tab, "ann", "a-password")
    wait(2s)

    // A sign-out would erase things by itself.
    outlast_the_session()
    tab.visit(address)
    sign_in_by_form(tab, author, "a-password")
    wait(2s)
    expect work_shown(tab) == untouched and tab.stored_keys(:unsent).is_empty()
  })
}
