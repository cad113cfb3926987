import server/scenarios { served_routes }
import ./main { play }

// Each of these has a case in `Query` or in `Mutation`.
const proved_calls: List<Text> = [
  "account/me", "activities/add", "activities/list", "activities/set_retired", "areas/add",
  "areas/list", "areas/rename", "downloads/diary", "downloads/neighbourhood", "findings/area_lines",
  "findings/report_for", "mine_log/desk", "mine_log/save", "mine_log/sheet", "nights/detail",
  "nights/month", "ratings/latest_begun", "ratings/open_nights", "ratings/rate", "ratings/set_note",
  "ratings/take_back", "reminders/is_on", "reminders/set_on",
]

// Signing in, managing people and following changes, which README.md says are only tested.
const tested_calls: List<Text> = [
  "account/change_password", "account/sign_in", "live", "people/invite", "people/list",
  "people/set_area", "people/set_disabled", "people/set_role", "people/withdraw", "reset/send_link",
  "reset/set_password", "session", "sign_out",
]

test "no call has been added without a proof that it hides the rest" with scenarios {
  play(() => {
    served =
      served_routes().filter_map(route => route.1.strip_prefix("/_calls/").map(name => Text(name)))
    expect served.sorted() == (proved_calls + tested_calls).sorted()
  })
}
