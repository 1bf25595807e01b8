// Scenes get their jobs from `drafted` and `posted`.
import test_tabs { css }
import server/scenarios { TestClient, anonymous }
import ./account { joined }
import ./lines
import ./main { play }
import ./profiles { homeowner, tradesperson }

pub const bathroom: [Str] = ["Remove the tile", "Move the drain", "Lay new tile"]

// Returns the job's id.
pub fn drafted(owner: TestClient, title: Str = "Bathroom", wordings: [Str] = bathroom) -> Text {
  id = owner.send(Server.jobs.start(Heading { title, area: "Maplewood", trade: :plumbing }))
  for wording in wordings { _ = owner.send(Server.lines.add(id, wording)) }
  id
}

pub fn posted(owner: TestClient, title: Str = "Bathroom", wordings: [Str] = bathroom) -> Text {
  id = drafted(owner, title, wordings)
  owner.send(Server.jobs.post(seen_job(owner, id)))
  id
}

pub fn seen_job(owner: TestClient, id: Str) -> Seen<OwnJob> {
  Seen.of(owner.send(Server.jobs.one(id)))
}

test "only a homeowner can start a job" with scenarios {
  play(() => {
    starting = Server.jobs.start(Heading { title: "Roof", area: "Maplewood" })
    expect anonymous().send(starting) fails e and e.kind is :signed_out
    for person in [tradesperson("Bo"), joined("Ed")] {
      expect person.send(starting) fails e and e.message == "That's only for homeowners."
    }
  })
}

test "nobody else can open, post, close or delete a homeowner's job" with scenarios {
  play(() => {
    ann = homeowner("Ann")
    id = drafted(ann)
    seen = seen_job(ann, id)
    for person in [homeowner("Di"), tradesperson("Bo")] {
      expect person.send(Server.jobs.one(id)) fails e and e.kind is :not_found
      for call in [Server.jobs.post(seen), Server.jobs.close(seen), Server.jobs.discard(seen)] {
        expect person.send(call) fails e and e.kind is :not_found
      }
    }
  })
}

test "a draft isn't posted while it's empty, or with a line that wasn't shown" with scenarios {
  play(() => {
    ann = homeowner("Ann")
    id = drafted(ann, wordings: [])
    empty = seen_job(ann, id)
    expect ann.send(Server.jobs.post(empty)) fails e and e.message.contains("at least one line")
    expect ann.send(Server.jobs.close(empty)) fails e and e.message.contains("isn't on the board")
    _ = ann.send(Server.lines.add(id, "Fix the leak"))
    expect ann.send(Server.jobs.post(empty)) fails e and e.code == "changed_elsewhere"
  })
}

test "a posted job can't be retitled or deleted, and a closed one can't change" with scenarios {
  play(() => {
    ann = homeowner("Ann")
    id = posted(ann)
    seen = seen_job(ann, id)
    change = Edit.of(seen.value.heading, Heading { title: "Two bathrooms", area: "Far away" })
    expect ann.send(Server.jobs.edit_heading(id, change)) fails e
      and e.message.contains("only its lines can be changed")
    expect ann.send(Server.jobs.discard(seen)) fails e and e.message.contains("not deleted")

    ann.send(Server.jobs.close(seen))
    refusal = "This job has been closed, so it can't be changed."
    expect ann.send(Server.jobs.post(seen_job(ann, id))) fails e and e.message == refusal
    expect ann.send(Server.lines.add(id, "Paint")) fails e and e.message == refusal
  })
}

test "an account has up to 100 jobs open at once" with scenarios {
  set_time_limit(5m)
  play(() => {
    ann = homeowner("Ann")
    ids = List.filled_by(100, _ => posted(ann, wordings: ["Paint"]))
    extra = drafted(ann)
    posting = Server.jobs.post(seen_job(ann, extra))
    expect ann.send(posting) fails e and e.message.contains("up to 100 jobs open")
    expect seen_job(ann, extra).value.stage is :draft
    _ = posted(homeowner("Di"))

    ann.send(Server.jobs.close(seen_job(ann, ids[0])))
    ann.send(posting)
  })
}

test "an account holds up to 1,000 jobs of any stage" with scenarios {
  set_time_limit(5m)
  play(() => {
    ann = homeowner("Ann")
    ann.send(Server.jobs.close(seen_job(ann, posted(ann))))
    ids = List.filled_by(998, _ => drafted(ann, wordings: []))
    _ = posted(ann)
    expect drafted(ann) fails e and e.message.contains("up to 1,000 jobs")
    _ = drafted(homeowner("Di"))

    ann.send(Server.jobs.discard(seen_job(ann, ids[0])))
    _ = drafted(ann)
  })
}

// ## Through the page

test "a homeowner describes a job, posts it and later closes it" with scenarios, test_tabs {
  play(() => {
    tab = homeowner("Ann").open_tab("/")
    expect tab.is_visible("What needs fixing?")
    tab.click("Describe a job")
    tab.type("Title", "Bathrom")
    tab.type("Neighborhood or town", "Maplewood")
    tab.type("Kind of work", "Plumbing")
    tab.click("Next: list the work")
    tab.click("Edit details")
    tab.type("Title", "Bathroom")
    tab.click("Save")
    tab.click("Post to the board")
    expect tab.has_text(css("body"), "Add at least one line before you post the job.")

    tab.type("New line", "Move the drain")
    tab.click("Add line")
    tab.click("Post to the board")
    expect tab.texts(css("hgroup > *")) == ["Bathroom", "Plumbing · Maplewood · Posted now"]
    expect not tab.is_visible("Edit details")

    tab.click("Close job")
    tab.click("Close it")
    expect tab.is_visible("This job was closed, and nobody was hired.")
    expect not tab.is_visible("Add line")
  })
}

test "a draft is deleted once that's confirmed" with scenarios, test_tabs {
  play(() => {
    ann = homeowner("Ann")
    tab = ann.open_tab("/jobs/{drafted(ann)}")
    tab.click("Delete")
    tab.click("Delete it")
    expect tab.address() == "/" and tab.is_visible("What needs fixing?")
  })
}
