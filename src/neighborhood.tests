// A realistic board, for taking screenshots with `stet eval src/main.stet`.
import server/scenarios { TestClient }
import ../share/job { Heading }
import ../share/profile { Business, Trade }
import ./account { joined }
import ./agreements { accept_quote }
import ./jobs { seen_job }
import ./lines { reword_line }
import ./messages { say }
import ./profiles { homeowner }
import ./quotes { price_line, price_lines }

// `shower` is open, and Bo's price for its drain is outdated. Bo was hired for the `faucet`.
pub data Neighborhood { ann: TestClient, bo: TestClient, shower: Text, faucet: Text }

pub fn Neighborhood.new() -> Neighborhood {
  ann = homeowner("Annika")
  bo = business("Bo", "Okafor Plumbing", :plumbing, "Licensed master plumber, insured, since 2009.")
  cy = business("Cy", "Marsh & Daughters Tile", :tiling, "A family firm. We do our own plumbing.")
  ed = business("Ed", "Handy Ed", :general, "")

  faucet = post(ann, "Leaking kitchen faucet", :plumbing, [
    "Replace the kitchen faucet with one that I supply",
    "Replace both shutoff valves under the sink",
  ])
  price_line(bo, faucet, 1, 185)
  price_line(bo, faucet, 2, 92.5, "Quarter-turn brass valves")
  accept_quote(ann, faucet, "Okafor", contact: "41 Alder Lane, Maplewood\n555-0188")

  _ = post(ann, "Mend the back fence", :outdoors, ["Replace three rotten posts", "Rehang the gate"])
  shower = post(ann, "Redo the upstairs shower", :tiling, [
    "Remove the old wall and floor tile, about 70 sq ft",
    "Move the drain 6 inches toward the center",
    "Waterproof the walls and build a new pan",
    "Lay and grout porcelain tile that I supply",
  ])
  price_lines(bo, shower, [640, 480, 1150, 1400])
  price_line(bo, shower, 1, 640, "Includes hauling it away")
  price_lines(cy, shower, [720, 550, 1275, 1180])
  reword_line(ann, shower, 2, "Move the drain 3 feet to the back wall, and fit a linear grate")
  price_line(cy, shower, 2, 980, "Grate included")
  price_lines(ed, shower, [500])
  say(bo, shower, "Which way do the joists run? That decides how hard the drain is to move.")
  say(ann, shower, "Toward the back wall, I think. You're welcome to come and look on Friday.")
  Neighborhood { ann, bo, shower, faucet }
}

fn business(person: Str, name: Str, trade: Trade, about: Str) -> TestClient {
  client = joined(person)
  details = Business { name, trade, phone: "555-0142", about }
  client.send(Server.profiles.choose(:tradesperson(details)))
  client
}

fn post(owner: TestClient, title: Str, trade: Trade, wordings: [Str]) -> Text {
  id = owner.send(Server.jobs.start(Heading { title, area: "Maplewood", trade }))
  for wording in wordings { _ = owner.send(Server.lines.add(id, wording)) }
  owner.send(Server.jobs.post(seen_job(owner, id)))
  id
}
