// Scenes get their people from `homeowner` and `tradesperson`.
import test_tabs { css, open_tab }
import server/scenarios { TestClient }
import ./account { join_by_form, joined }
import ./main { play }
import ./scenes { race }

pub fn homeowner(name: Str) -> TestClient {
  person = joined(name)
  person.send(Server.profiles.choose(:homeowner))
  person
}

// Bo's business is called "Bo & Co".
pub fn tradesperson(name: Str) -> TestClient {
  person = joined(name)
  person.send(Server.profiles.choose(:tradesperson(business_of(name))))
  person
}

pub fn business_of(name: Str) -> Business {
  Business { name: "{name} & Co", trade: :plumbing, phone: "555-0100", about: "" }
}

test "a tradesperson joins, describes their business, and later renames it"
    with scenarios, test_tabs {
  play(() => {
    tab = open_tab("/")
    join_by_form(tab, "Bo")
    tab.click("I'm a tradesperson")
    tab.type("Business name", " ")
    tab.click("Continue as a tradesperson")
    expect tab.is_visible("Enter a name of up to 60 characters.")
    tab.type("Business name", "Bo's Drains")
    tab.type("Main trade", "Plumbing")
    tab.click("Continue as a tradesperson")

    tab.visit("/account")
    expect tab.value("Business name") == "Bo's Drains" and tab.value("Main trade") == "plumbing"
    tab.type("Business name", "Bo & Sons")
    tab.click("Save details")
    tab.reload()
    expect tab.value("Business name") == "Bo & Sons"
  })
}

test "a homeowner has no business to edit, and a sign-out clears every tab"
    with scenarios, test_tabs {
  play(() => {
    tab = open_tab("/")
    join_by_form(tab, "Ann")
    tab.click("I'm a homeowner")
    tab.click("Continue as a homeowner")
    tab.visit("/account")
    expect tab.texts(css("main h2")) == ["Password"]
    open_tab("/").click("Sign out")
    expect tab.is_visible("Sign in") and not tab.is_visible("Your account")
  })
}

test "nobody changes sides" with scenarios {
  play(() => {
    (ann, bo) = (homeowner("Ann"), tradesperson("Bo"))
    expect bo.send(Server.profiles.choose(:homeowner)) fails e
      and e.message.contains("already a tradesperson's account")
    change = Edit.of(business_of("Ann"), business_of("Ann"))
    expect ann.send(Server.profiles.edit_business(change)) fails e and e.kind is :forbidden
  })
}

// ## Business names

fn choose_name(person: TestClient, name: Str) {
  person.send(Server.profiles.choose(:tradesperson(Business { name, phone: "", about: "" })))
}

fn rename(trade: TestClient, name: Str) {
  some(:tradesperson(saved)) = trade.send(Server.profiles.mine()) else panic("no business")
  _ = trade.send(Server.profiles.edit_business(Edit.of(saved, Business { ..saved, name })))
}

const taken = "Another business already has that name."

test "nobody takes another business's name, though its owner may respell it" with scenarios {
  play(() => {
    (bo, cy) = (joined("Bo"), joined("Cy"))
    choose_name(bo, "Alder & Oak Tile")
    expect choose_name(cy, "alder oak tile.") fails e and e.message == taken
    choose_name(cy, "Alder Oak Tile North")
    expect rename(cy, "alder oak tile.") fails e and e.message == taken
    rename(bo, "ALDER & OAK TILE")

    rename(bo, "Birch Tile")
    rename(cy, "alder oak tile.")
  })
}

test "when two people choose one name at once, one of them gets it" with scenarios {
  play(() => {
    people = [joined("Bo"), joined("Cy")]
    choosing = Server.profiles.choose(:tradesperson(business_of("Alder")))
    replies = race(people.map(person => person.new_call(choosing)))
    expect replies.map(reply => reply.status()).sorted() == [200, 400]
  })
}

test "both forms say that a name is taken" with scenarios, test_tabs {
  play(() => {
    (_, tab) = (tradesperson("Bo"), joined("Cy").open_tab("/"))
    tab.click("I'm a tradesperson")
    for (button, name) in [("Continue as a tradesperson", "Cy"), ("Save details", "Cy & Co")] {
      tab.type("Business name", "bo co.")
      tab.click(button)
      expect tab.is_visible(taken) and tab.attribute("Business name", "aria-invalid") == "true"
      tab.type("Business name", name)
      tab.click(button)
      tab.visit("/account")
      expect tab.value("Business name") == name
    }
  })
}
