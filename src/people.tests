import test_tabs { css, open_tab }
import server/scenarios { TestClient, anonymous, becomes_true, checkpoint }
import ./account { mailed_code, signed_in }
import ./agreements { accept_quote }
import ./jobs { posted }
import ./lines
import ./main { play }
import ./people
import ./quotes
import ./reset
import ./roles { Role }
import ./scenes { quoted_job }

// Returns someone whom the admin has invited, and their account's id.
pub fn invited(name: Str, role: Role = :member) -> (TestClient, Text) {
  (admin, since) = (signed_in("admin"), checkpoint())
  admin.send(Server.people.invite(name, "{name}@example.com", role))
  anonymous().send(Server.reset.set_password(mailed_code(name, since), "a-password"))
  (signed_in(name), id_of(admin, name))
}

fn id_of(staff: TestClient, name: Str) -> Text {
  everyone = staff.send(Server.people.list())
  copy (everyone.first_where(it => it.email == "{name}@example.com") else panic("not listed")).id
}

pub fn disable(name: Str) {
  admin = signed_in("admin")
  admin.send(Server.people.set_disabled(id_of(admin, name), true))
}

pub fn enable(name: Str) {
  admin = signed_in("admin")
  admin.send(Server.people.set_disabled(id_of(admin, name), false))
}

test "an admin invites someone as staff, demotes them, and disables them"
    with scenarios, test_tabs {
  play(() => {
    (office, since) = (signed_in("admin").open_tab("/account"), checkpoint())
    office.click("People")
    office.type("Their name", "ann")
    office.type("Their email", "ann@example.com")
    office.type("Their role", "staff")
    office.click("Invite")
    anonymous().send(Server.reset.set_password(mailed_code("ann", since), "a-password"))

    ann = signed_in("ann")
    expect ann.send(Server.people.list()).size == 2
    office.click("Make ann@example.com member")
    expect ann.send(Server.people.list()) fails e and e.kind is :forbidden
    office.click("Disable ann@example.com")
    office.click("Disable them")
    expect ann.send(Server.people.list()) fails e and e.kind is :signed_out
  })
}

test "staff can't give a role, or change their equals or an admin" with scenarios {
  play(() => {
    ((ann, _), _) = (invited("ann", :staff), invited("bo", :staff))
    inviting = Server.people.invite("cy", "cy@example.com", :staff)
    expect ann.send(inviting) fails e and e.kind is :forbidden
    for person in ann.send(Server.people.list()) {
      expect ann.send(Server.people.set_disabled(person.id, true)) fails e and e.kind is :forbidden
    }
  })
}

test "an admin can disable another, even the first, but not themselves" with scenarios {
  play(() => {
    ((ann, ann_id), first) = (invited("ann", :admin), signed_in("admin"))
    ann.send(Server.people.set_disabled(id_of(ann, "admin"), true))
    expect first.send(Server.people.list()) fails e and e.kind is :signed_out
    expect ann.send(Server.people.set_disabled(ann_id, true)) fails e and e.kind is :forbidden
  })
}

test "a disabled tradesperson can't be hired" with scenarios {
  play(() => {
    ((ann, _, id), admin) = (quoted_job(), signed_in("admin"))
    admin.send(Server.people.set_disabled(id_of(admin, "Bo"), true))
    expect accept_quote(ann, id, "Bo") fails e and e.message.contains("has been disabled")
    admin.send(Server.people.set_disabled(id_of(admin, "Bo"), false))
    accept_quote(ann, id, "Bo")
  })
}

test "a disabled tradesperson can no longer read the address in their agreement"
    with scenarios, test_tabs {
  play(() => {
    (ann, bo, id) = quoted_job()
    accept_quote(ann, id, "Bo")
    tab = bo.open_tab("/agreements/{id}")
    expect tab.is_visible("12 Elm Street")
    disable("Bo")
    expect bo.send(Server.agreements.one(id)) fails e and e.kind is :signed_out
    expect becomes_true(1m, () => tab.is_visible("Your session has ended."))
  })
}

test "a disabled homeowner's open jobs are closed, and their agreements stay" with scenarios {
  play(() => {
    ((ann, bo, agreed), admin) = (quoted_job(), signed_in("admin"))
    accept_quote(ann, agreed, "Bo")
    open = posted(ann)
    admin.send(Server.people.set_disabled(id_of(admin, "Ann"), true))
    expect bo.send(Server.quotes.sheet(open)).stage is :closed
    expect bo.send(Server.agreements.one(agreed)).total == 1950
    expect admin.send(Server.agreements.one(agreed)) fails e and e.kind is :not_found
  })
}

test "a homeowner who is enabled again isn't told that they closed their job"
    with scenarios, test_tabs {
  play(() => {
    ((ann, _, id), admin) = (quoted_job(), signed_in("admin"))
    disable("Ann")
    admin.send(Server.people.set_disabled(id_of(admin, "Ann"), false))
    expect ann.send(Server.lines.add(id, "Paint")) fails e and e.kind is :signed_out

    back = signed_in("Ann")
    expect back.open_tab("/jobs/{id}").texts(css(".alert"))
      == ["This job was closed, and nobody was hired."]
    expect back.send(Server.lines.add(id, "Paint")) fails e
      and e.message == "This job has been closed, so it can't be changed."
  })
}

test "staff are asked before a homeowner's jobs are closed, and can cancel"
    with scenarios, test_tabs {
  play(() => {
    (ann, bo, id) = quoted_job()
    office = signed_in("admin").open_tab("/people")
    office.click("Disable Ann@example.com")
    expect bo.send(Server.quotes.sheet(id)).stage is :open
    expect office.has_text(
      css("dialog"),
      "Any open jobs of theirs will close, and can't be reopened.",
    )
    office.click("Cancel")
    expect ann.send(Server.jobs.one(id)).stage is :open

    office.click("Disable Ann@example.com")
    office.click("Disable them")
    expect bo.send(Server.quotes.sheet(id)).stage is :closed
  })
}

test "no single press disables anyone, though one enables them" with scenarios, test_tabs {
  play(() => {
    (_, _, admin) = (quoted_job(), invited("clerk", :staff), signed_in("admin"))
    (office, email) = (admin.open_tab("/people"), "{each("Ann", "Bo", "clerk")}@example.com")
    everyone = admin.send(Server.people.list())
    office.click("Disable {email}")
    expect admin.send(Server.people.list()) == everyone
    office.click("Disable them")
    expect admin.send(Server.people.list()).all(it => it.is_disabled == (it.email == email))
    office.click("Enable {email}")
    expect admin.send(Server.people.list()) == everyone
  })
}
