// The people in a scene, and the areas that they live in.
import test_tabs { BrowserTab }
import server/scenarios {
  Checkpoint, TestClient, anonymous, as_user, becomes_true, checkpoint, last_as_reply,
}
import ../../share/area { AreaId }
import ../account
import ../activities
import ../areas
import ../people
import ../reset
import ../roles { Role }

// The settings in `play` add a coordinator, who is `signed_in("admin")`.
pub fn signed_in(name: Str) -> TestClient {
  signing_in = Server.account.sign_in("{name}@example.com", "a-password")
  as_user(name).with_login(anonymous().post_call(signing_in))
}

pub fn sign_in_by_form(tab: BrowserTab, name: Str, password: Str) {
  tab.type("Email", "{name}@example.com")
  tab.type("Password", password)
  tab.click("Sign in")
}

// Returns the code in the newest mail to them, which starts with a link that ends in it.
pub fn mailed_code(name: Str, since: Checkpoint) -> Text {
  to_them: Text = "MAIL {name.lower_ascii()}@example.com"
  expect becomes_true(20s, () => not since.outgoing_calls(to_them).is_empty())
  line = copy last_as_reply(since.outgoing_calls(to_them)).body.lines()[0]
  Text(line.cut('#').1 else line)
}

// Returns someone whom the coordinator has invited, and their account's id.
pub fn invited(name: Str, role: Role, area: AreaId? = none) -> (TestClient, Text) {
  (admin, since) = (signed_in("admin"), checkpoint())
  admin.send(Server.people.invite(name, "{name}@example.com", role, area))
  anonymous().send(Server.reset.set_password(mailed_code(name, since), "a-password"))
  (signed_in(name), id_of(admin, name))
}

pub fn id_of(staff: TestClient, name: Str) -> Text {
  everyone = staff.send(Server.people.list())
  copy (everyone.first_where(it => it.email == "{name}@example.com") else panic("not listed")).id
}

pub fn resident(name: Str) -> TestClient { invited(name, :resident).0 }

pub fn households(names: [Text]) -> List<TestClient> { names.map(name => resident(name)) }

pub fn liaison() -> TestClient { invited("lee", :liaison).0 }

// A liaison whose list has Crushing and Train loading.
pub fn liaison_with_list() -> TestClient {
  lee = liaison()
  for name in ["Crushing", "Train loading"] { lee.send(Server.activities.add(name)) }
  lee
}

// ## Areas

pub const west: AreaId = 1
pub const east: AreaId = 2

// Returns the coordinator, who has added West and then East.
pub fn add_west_and_east() -> TestClient {
  admin = signed_in("admin")
  for name in ["West", "East"] { admin.send(Server.areas.add(name)) }
  admin
}

// Invites households that are named for their area, as in "east1" and "east2".
pub fn households_in(area: AreaId?, count: Size) -> List<TestClient> {
  prefix = if area is some(id) { ["west", "east"][id - 1] } else { "other" }
  List.filled_by(count, i => invited("{prefix}{i + 1}", :resident, area: area).0)
}
