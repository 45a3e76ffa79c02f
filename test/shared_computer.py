#!/usr/bin/env python3
"""An officer's unsaved design waits for her, but leaves the browser when someone else signs in."""
import time
from real_app import PASSWORD, running, wait_for

# All that the site has stored, whichever account it belongs to.
EVERYTHING = """(async () => {
  const done = request => new Promise(resolve => request.onsuccess = () => resolve(request.result));
  const found = [{ ...localStorage }, { ...sessionStorage }, history.state];
  for (const { name } of await indexedDB.databases()) {
    const database = await done(indexedDB.open(name));
    for (const store of database.objectStoreNames) {
      found.push(await done(database.transaction(store).objectStore(store).getAll()));
    }
    database.close();
  }
  return JSON.stringify(found, (_, value) => value instanceof Map ? [...value] : value);
})()"""

TITLE = "document.querySelector('form.design input').value"


def times_stored(tab):
    return wait_for("the storage", lambda: tab.run(EVERYTHING)).count("Top Field")


def end_the_session(tab):
    tab.send("Network.clearBrowserCookies")


def come_to_the_form(tab, name):
    end_the_session(tab)
    tab.visit("/new")
    tab.sign_in(name)


def leave_a_design(tab):
    tab.click("Fill in an example")
    tab.type("Title", "Top Field")
    wait_for("the design and its backup to be stored", lambda: times_stored(tab) >= 2)


def reset_and_sign_in(server, tab, name):
    tab.visit(server.reset_link(name))
    tab.type("Password", PASSWORD)
    tab.click("Set password")
    tab.click("Sign in with it")
    tab.sign_in(name)


def check_it_goes_for_good(tab):
    wait_for("the design to be erased", lambda: times_stored(tab) == 0)
    come_to_the_form(tab, "admin")
    tab.wait_for_text("Hidden soil")
    time.sleep(1)  # A backup would be put back a moment after the page opens.
    assert tab.run(TITLE) == "" and times_stored(tab) == 0


def sign_in_beside_her_form(tab):
    hers = tab.session
    tab.open_another()
    come_to_the_form(tab, "ann")
    wait_for("the design to be erased", lambda: times_stored(tab) == 0)
    anns, tab.session = tab.session, hers
    tab.send("Page.bringToFront")
    time.sleep(1)
    tab.send("Page.close")  # A page stores what it has as it goes.
    tab.session = anns
    time.sleep(1)
    check_it_goes_for_good(tab)


with running() as (server, tab):
    server.signed_in("admin")
    server.joined("ann")
    come_to_the_form(tab, "admin")

    print("She signs in next, and then a trainee does.")
    leave_a_design(tab)
    come_to_the_form(tab, "admin")
    wait_for("her design", lambda: tab.run(TITLE) == "Top Field")
    come_to_the_form(tab, "ann")
    check_it_goes_for_good(tab)

    print("She resets her password there, and then a trainee resets hers.")
    leave_a_design(tab)
    reset_and_sign_in(server, tab, "admin")
    tab.click("New trial")
    wait_for("her design", lambda: tab.run(TITLE) == "Top Field")
    reset_and_sign_in(server, tab, "ann")
    check_it_goes_for_good(tab)

    print("A trainee signs in through the dialog over her form.")
    leave_a_design(tab)
    end_the_session(tab)
    tab.click("Trials")
    tab.wait_for_text("Your session has ended")
    tab.sign_in("ann")
    check_it_goes_for_good(tab)

    print("A crash has left just the backup.")
    leave_a_design(tab)
    end_the_session(tab)
    tab.visit("/")
    tab.wait_for_text("Create an account")
    tab.run("for (const key in { ...localStorage }) if (key.includes('draft')) localStorage.removeItem(key)")
    tab.sign_in("ann")
    check_it_goes_for_good(tab)

    print("Her form is still open in another tab.")
    leave_a_design(tab)
    sign_in_beside_her_form(tab)

    print("The form for a copy of a deleted trial is still open in another tab.")
    admin = server.signed_in("admin")
    trial = admin.call("designs/create", like=None, design={
        "title": "Top Field", "crop": "Rye", "briefing": "", "clues": [], "soil": [["0.0", "0.1"]] * 2,
        "varieties": [{"name": name, "true_yield": "9.0"} for name in "AB"]})
    tab.visit(f"/new?like={trial}")
    tab.type("Title", "Top Field again")
    wait_for("the copy to be stored", lambda: "Top Field again" in (tab.run(EVERYTHING) or ""))
    admin.call("running/delete", seen={"id": trial, "revision": 1})
    tab.visit(f"/new?like={trial}")
    wait_for("her copy", lambda: tab.run(TITLE) == "Top Field again")
    sign_in_beside_her_form(tab)
