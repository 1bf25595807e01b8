import test_tabs { css }
import server/scenarios { TestClient, becomes_true, count_writes_containing }
import ./agreements { accept_quote }
import ./jobs { drafted, posted }
import ./main { play }
import ./profiles { homeowner, tradesperson }
import ./scenes { quoted_job }

pub fn first_conversation(person: TestClient, id: Str) -> Conversation {
  copy person.send(Server.messages.for_job(id))[0]
}

pub fn say(person: TestClient, id: Str, text: Str) {
  person.send(Server.messages.send(id, first_conversation(person, id).tradesperson_id, text))
}

pub fn read_all(person: TestClient, id: Str) {
  shown = first_conversation(person, id)
  person.send(Server.messages.mark_read(id, shown.tradesperson_id, shown.messages.size))
}

test "a message stays unread until the other person has been shown it" with scenarios {
  play(() => {
    (ann, bo, id) = quoted_job()
    say(bo, id, "Which floor?")
    shown = first_conversation(ann, id)
    say(bo, id, "Is there parking?")
    read_all(bo, id)
    expect first_conversation(ann, id).unread == 2 and first_conversation(bo, id).unread == 0
    ann.send(Server.messages.mark_read(id, shown.tradesperson_id, shown.messages.size))
    expect first_conversation(ann, id).unread == 1
  })
}

test "nobody joins another's conversation, or writes to a stranger" with scenarios {
  play(() => {
    ((ann, bo, id), cy) = (quoted_job(), tradesperson("Cy"))
    say(bo, id, "I could do it for less.")
    bo_id = first_conversation(bo, id).tradesperson_id
    expect first_conversation(cy, id).messages.is_empty()
    for person in [copy cy, homeowner("Di")] {
      expect person.send(Server.messages.send(id, bo_id, "Hi")) fails e and e.kind is :not_found
      expect person.send(Server.messages.mark_read(id, bo_id, 1)) fails e and e.kind is :not_found
    }

    to_cy = Server.messages.send(id, first_conversation(cy, id).tradesperson_id, "Hi")
    expect ann.send(to_cy) fails e and e.message.contains("who has quoted or asked")
    expect bo.send(Server.messages.send(drafted(ann), bo_id, "Hi")) fails e and e.kind is :not_found
  })
}

test "only the hired tradesperson's conversation outlasts the job" with scenarios {
  play(() => {
    ((ann, bo, id), cy) = (quoted_job(), tradesperson("Cy"))
    say(cy, id, "Which floor?")
    ann.send(Server.messages.send(id, first_conversation(cy, id).tradesperson_id, "The second."))
    accept_quote(ann, id, "Bo")
    say(bo, id, "See you on Monday.")
    expect say(cy, id, "I'm cheaper!") fails e and e.message.contains("conversation has ended")
    read_all(cy, id)
    expect first_conversation(cy, id).unread == 0
  })
}

test "each party has 200 messages of their own" with scenarios {
  set_time_limit(5m)
  play(() => {
    (ann, bo, id) = quoted_job()
    sending = Server.messages.send(id, first_conversation(bo, id).tradesperson_id, "Hello?")
    for party in [bo, ann] {
      for _ in 0..200 { party.send(sending) }
      expect party.send(sending) fails e and e.message.contains("limit of 200 messages")
    }
  })
}

test "marking nothing as read doesn't save the conversation again" with scenarios {
  play(() => {
    (_, bo, id) = quoted_job()
    say(bo, id, "Which floor?")
    read_all(bo, id)
    expect count_writes_containing("Which floor?") == 1
  })
}

test "a mark saves the conversation just when it leaves less unread" (marks: List<(Bool, i8)>)
    with scenarios {
  play(() => {
    (ann, bo, id) = quoted_job()
    for text in ["Which floor?", "Is there parking?"] { say(bo, id, text) }
    say(ann, id, "The second.")
    for (is_ann, shown) in marks {
      reader = if is_ann { ann } else { bo }
      (before, writes) = (first_conversation(reader, id), count_writes_containing("Which floor?"))
      reader.send(Server.messages.mark_read(id, before.tradesperson_id, shown))
      expect (count_writes_containing("Which floor?") > writes)
        == (first_conversation(reader, id).unread < before.unread)
    }
  })
}

// ## Through the page

test "a tradesperson asks before pricing, and the homeowner answers" with scenarios, test_tabs {
  play(() => {
    ann = homeowner("Ann")
    asking = tradesperson("Bo").open_tab("/board/{posted(ann)}")
    asking.type("Message to Ann", "Which floor?")
    asking.click("Send to Ann")
    asking.click("Quotes")
    expect asking.texts(css("main h2, .job-name a")) == ["Not priced yet", "Bathroom"]

    tab = ann.open_tab("/")
    expect tab.is_visible("1 new message")
    tab.click("Bathroom")
    expect tab.is_visible("1 new")
    tab.click(css("[role=tab]:last-child"))
    tab.type("Message to Bo & Co", "The second.")
    tab.click("Send to Bo & Co")
    expect tab.texts(css(".conversation p")) == ["Which floor?", "The second."]
    expect tab.texts(css(".mine p")) == ["The second."] and not tab.is_visible("1 new")

    expect becomes_true(15s, () => asking.is_visible("1 new message"))
    asking.click("Bathroom")
    expect asking.texts(css(".mine p")) == ["Which floor?"]
    asking.click("Quotes")
    expect not asking.is_visible("1 new message")
  })
}
