import calls { Edit }
import server/access_test { Customer }
import server/scenarios { TestClient, anonymous }
import server/two_worlds
import ./account { joined, signed_in }
import ./agreements { accept_quote }
import ./approvals { approve_order, sign_order }
import ./jobs { drafted, posted, seen_job }
import ./lines { line_at, remove_line, reword_line }
import ./main { play }
import ./messages { read_all, say }
import ./orders { add_work, drop_work, price_work, reword_work, undo_edit }
import ./people { disable, invited }
import ./profiles { business_of, homeowner, tradesperson }
import ./quotes { confirm_quote, price_line, withdraw_quote }
import ./roles { Role }

// This fails if a user can see or change what's another's, or use what's only for staff. It finds
// each export by itself. What the app is meant to share is listed below.
test "each route keeps users apart" with scenarios {
  set_time_limit(5m)
  access_test.run(play, set_up_users, shared_routes())
}

fn shared_routes() -> List<access_test.Exception> {
  [
    :shared("/_calls/account/join"),
    :shared("/_calls/reset/*"),

    // Any tradesperson may read and price any posted job. secrecy.tests covers their prices.
    :shared("/_calls/board/open_jobs"),
    :shared("/_calls/quotes/*"),

    // They may also ask about any posted job, but only in their own conversation.
    :shared_input("/_calls/messages/*", "id"),
  ]
}

// The access test lets its `staff` see anything. So here each user has a rank but isn't listed as
// staff, and has to be kept apart like anyone else.
test "rank shows nobody another's job, price, message or agreement" with scenarios {
  set_time_limit(5m)

  // The test above covers /people. These users could disable each other with it.
  access_test.run(play, set_up_ranked_users, shared_routes() + [:untested("/_calls/people/*")])
}

// The tests above let a `:shared` route send anything. This one plays a scene twice, changing only
// a secret, and fails if any route then sends an outsider something different.
test "only staff can tell what a member's email address is" with scenarios {
  set_time_limit(5m)
  two_worlds.run(play, worlds => {
    (admin, (bo, _)) = (signed_in("admin"), invited("bo"))
    _ = worlds.secretly_either(
      owner: admin,
      outsiders: [bo, anonymous()],
      () => admin.post_call(Server.people.invite("Ann", "ann@example.com", :member)),
      () => admin.post_call(Server.people.invite("Ann", "amy@example.com", :member)),
    )
  })
}

// List what a lower role may use after `except`, so that a route that's added later is refused too.
const only_for_admins = """
  /_calls/people/* except /_calls/people/list /_calls/people/invite /_calls/people/withdraw
  /_calls/people/set_disabled
  """

// This is called for each of two users, on one server. If the test can't make an export work, it
// prints a line to add here, and a release waits for that.
fn set_up_users(name: Str) -> Customer {
  (user, signed_out, admin) = (homeowner(name), joined("old-{name}"), signed_in("admin"))
  expect signed_out.post("/_calls/sign_out", "").status() == 204
  ((clerk, _), (leaver, leaver_id)) =
    (invited("clerk-{name}", :staff), invited("left-{name}", :staff))
  trade = tradesperson("trade-{name}")
  business = business_of("trade-{name}")
  _ = trade.send(Server.profiles.edit_business(Edit.of(business, business)))
  set_up_jobs(name, user, trade)
  Customer {
    people: [user, trade],
    staff: [copy admin, copy clerk],
    staff_only: ["/_calls/people/*"],
    refused: [(signed_out, "/_calls/account/my_name"), (clerk, only_for_admins)],
    leavers: [(leaver, admin.new_call(Server.people.set_disabled(leaver_id, true)))],
  }
}

fn set_up_ranked_users(name: Str) -> Customer {
  var people = List<TestClient>()
  for role in [Role.admin, :staff] {
    trade_name: Text = "trade-{role.name}-{name}"
    ((owner, _), (trade, _)) = (invited("{role.name}-{name}", role), invited(trade_name, role))
    business = business_of(trade_name)
    owner.send(Server.profiles.choose(:homeowner))
    trade.send(Server.profiles.choose(:tradesperson(business)))
    _ = trade.send(Server.profiles.edit_business(Edit.of(business, business)))
    set_up_jobs("{role.name}-{name}", owner, trade)
    people += [owner, trade]
  }

  Customer { people }
}

fn set_up_jobs(name: Str, owner: TestClient, trade: TestClient) {
  wordings: [Str] = ["{name} tile", "{name} drain", "{name} paint"]
  _ = drafted(owner, "{name} draft", wordings)
  owner.send(Server.jobs.close(seen_job(owner, posted(owner, "{name} closed", wordings))))

  agreed = posted(owner, "{name} agreed", ["{name} roof"])
  price_line(trade, agreed, 1, 300, "{name} note")
  accept_quote(owner, agreed, "trade-{name}", contact: "{name} street")
  add_work(trade, agreed, "{name} gutter")
  price_work(trade, agreed, 2, 60, "{name} note")
  sign_order(trade, agreed)
  approve_order(owner, agreed)
  drop_work(owner, agreed, 1)
  undo_edit(owner, agreed, 1)
  reword_work(owner, agreed, 1, "{name} slates")
  price_work(trade, agreed, 1, 40, "{name} note")
  sign_order(trade, agreed)

  open = posted(owner, "{name} open", wordings)
  reword_line(owner, open, 1, "{name} grout")
  remove_line(owner, open, 3)
  owner.send(Server.lines.move(open, line_at(owner, open, 2).id, line_at(owner, open, 1).id))
  price_line(trade, open, 1, 100, "{name} note")
  withdraw_quote(trade, open)
  say(trade, open, "{name} question")
  read_all(owner, open)
  price_line(trade, open, 1, 200, "{name} note")
  confirm_quote(trade, open)
  price_line(tradesperson("gone-{name}"), open, 1, 50)
  disable("gone-{name}")
}
