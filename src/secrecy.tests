// Each test plays a scene twice, changing only a secret, and fails if any route then sends an
// outsider something different.
import server/scenarios { anonymous }
import server/two_worlds
import ./account { signed_in }
import ./agreements { accept_quote }
import ./jobs { posted }
import ./main { play }
import ./messages { first_conversation }
import ./profiles { homeowner, tradesperson }
import ./quotes { price_line, seen_line, withdraw_quote }

test "only the homeowner can tell that a tradesperson has quoted" with scenarios {
  set_time_limit(5m)
  two_worlds.run(play, worlds => {
    (ann, bo, cy) = (homeowner("Ann"), tradesperson("Bo"), tradesperson("Cy"))
    id = posted(ann, wordings: ["Move the drain"])
    price_line(cy, id, 1, 700)
    seen = seen_line(bo, id, 1)
    _ = worlds.secretly(
      owner: bo,
      outsiders: [cy, homeowner("Di"), signed_in("admin"), anonymous()],
      () => bo.post_call(Server.quotes.set_price(id, seen, 650, "With parts")),
    )

    withdraw_quote(cy, id)
    price_line(cy, id, 1, 650)
  })
}

test "a tradesperson who lost can't tell what the winner's price was" with scenarios {
  set_time_limit(5m)
  two_worlds.run(play, worlds => {
    (ann, bo, cy) = (homeowner("Ann"), tradesperson("Bo"), tradesperson("Cy"))
    id = posted(ann, wordings: ["Move the drain"])
    price_line(cy, id, 1, 700)
    seen = seen_line(bo, id, 1)
    _ = worlds.secretly_either(
      owner: bo,
      outsiders: [cy, signed_in("admin")],
      () => bo.post_call(Server.quotes.set_price(id, seen, 650, "")),
      () => bo.post_call(Server.quotes.set_price(id, seen, 900, "")),
    )

    accept_quote(ann, id, "Bo")
    expect withdraw_quote(cy, id) fails e and e.message.contains("has been accepted")
  })
}

test "only the homeowner can tell that a tradesperson has written" with scenarios {
  set_time_limit(5m)
  two_worlds.run(play, worlds => {
    (bo, cy) = (tradesperson("Bo"), tradesperson("Cy"))
    id = posted(homeowner("Ann"), wordings: ["Move the drain"])
    bo_id = first_conversation(bo, id).tradesperson_id
    _ = worlds.secretly(
      owner: bo,
      outsiders: [cy, signed_in("admin")],
      () => bo.post_call(Server.messages.send(id, bo_id, "I could do it for 600.")),
    )
  })
}
