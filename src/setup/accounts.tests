// The people in a scene, and the ways in which they get an account or sign in.
//
// `Server.FILE.NAME(…)` makes the call that the page would. A client's `send` sends it and returns
// the result, or fails as it would on the page. `post_call` returns the whole reply.
import test_tabs { BrowserTab }
import server/scenarios {
  Checkpoint, Reply, TestClient, anonymous, as_user, becomes_true, checkpoint, day, last_as_reply,
  wait,
}
import ../account
import ../people
import ../reset
import ../roles { Role }

// `name` makes their address, and is their account's name too unless they're `called` another.
pub fn joined(name: Str, called: Str? = none) -> TestClient {
  since = checkpoint()
  _ = post_join(name, none, called: called)
  as_user(name).with_login(post_join(name, mailed_code(name, since), called: called))
}

pub fn post_join(name: Str, code: Text?, called: Str? = none) -> Reply {
  joining = Server.account.join(called else name, "{name}@example.com", "a-password", code)
  anonymous().post_call(joining)
}

// Returns someone whom the admin has invited, and their account's id.
pub fn invited(name: Str, role: Role = :trainee, called: Str? = none) -> (TestClient, Text) {
  (admin, since) = (signed_in("admin"), checkpoint())
  admin.send(Server.people.invite(called else name, "{name}@example.com", role))
  anonymous().send(Server.reset.set_password(mailed_code(name, since), "a-password"))
  (signed_in(name), id_of(admin, name))
}

// The settings in `play` add an admin, who is `signed_in("admin")`.
pub fn signed_in(name: Str) -> TestClient {
  signing_in = Server.account.sign_in("{name}@example.com", "a-password")
  as_user(name).with_login(anonymous().post_call(signing_in))
}

pub fn id_of(staff: TestClient, name: Str) -> Text {
  everyone = staff.send(Server.people.list())
  copy (everyone.first_where(it => it.email == "{name}@example.com") else panic("not listed")).id
}

pub fn account_id(name: Str) -> Text { id_of(signed_in("admin"), name) }

// Returns the code in the newest mail to them, which starts with that or with a link that ends in
// it.
pub fn mailed_code(name: Str, since: Checkpoint) -> Text {
  to_them: Text = "MAIL {name.lower_ascii()}@example.com"
  expect becomes_true(20s, () => not since.outgoing_calls(to_them).is_empty())
  line = copy last_as_reply(since.outgoing_calls(to_them)).body.lines()[0]
  Text(line.cut('#').1 else line)
}

pub fn join_by_form(tab: BrowserTab, name: Str) {
  tab.click("Create an account")
  tab.type("Email", "{name}@example.com")
  tab.type("Name", name)
  tab.type("Password", "a-password")
  since = checkpoint()
  tab.click("Join")
  tab.type("Code", mailed_code(name, since))
  tab.click("Join")
}

pub fn sign_in_by_form(tab: BrowserTab, name: Str, password: Str) {
  tab.type("Email", "{name}@example.com")
  tab.type("Password", password)
  tab.click("Sign in")
}

// Goes from asking for a link to being asked to sign in. The new password is "another-password".
pub fn reset_by_form(tab: BrowserTab, name: Str) {
  since = checkpoint()
  tab.type("Email", "{name}@example.com")
  tab.click("Send a link")
  tab.visit("/reset#{mailed_code(name, since)}")
  tab.type("Password", "another-password")
  tab.click("Set password")
  tab.click("Sign in with it")
}

// A session lasts for 30 days.
pub fn outlast_the_session() {
  scenarios.move_clock(day * 31)
  wait(2s)
}
