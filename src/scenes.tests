// The starting points that several files' tests share. A helper for one step, such as `price_line`,
// is with the tests of the module that takes that step.
import tasks
import server/scenarios { Call, Reply, TestClient }
import ./agreements { accept_quote }
import ./approvals { approve_order, sign_order }
import ./jobs { posted }
import ./orders { add_work, drop_work, price_work, reword_work }
import ./profiles { homeowner, tradesperson }
import ./quotes { price_lines }

// Returns Ann, Bo and the id of Ann's job, for which Bo has quoted $1,950.
pub fn quoted_job() -> (TestClient, TestClient, Text) {
  (ann, bo) = (homeowner("Ann"), tradesperson("Bo"))
  id = posted(ann)
  price_lines(bo, id, [400, 650, 900])
  (ann, bo, id)
}

// Returns the id of a job of the owner's, for which they've hired Bo at $2,520.
pub fn hire_bo(owner: TestClient, bo: TestClient) -> Text {
  id = posted(owner, wordings: ["Remove the old tile", "Move the drain", "Lay new tile"])
  price_lines(bo, id, [640, 480, 1400])
  accept_quote(owner, id, "Bo")
  id
}

// Returns Ann, Bo and the id of the job that they've agreed on.
pub fn agreed_job() -> (TestClient, TestClient, Text) {
  (ann, bo) = (homeowner("Ann"), tradesperson("Bo"))
  id = hire_bo(ann, bo)
  (ann, bo, id)
}

// Returns Ann, Bo and their job's id, once Bo has added a niche at $300.
pub fn priced_niche() -> (TestClient, TestClient, Text) {
  (ann, bo, id) = agreed_job()
  add_work(bo, id, "Fit a niche")
  price_work(bo, id, 4, 300)
  (ann, bo, id)
}

// Order 1 adds a subfloor at $850.50. Order 2 rewords it, at $1,100, and drops the drain.
pub fn approve_two_orders(ann: TestClient, bo: TestClient, id: Str) {
  add_work(bo, id, "Replace the rotten subfloor")
  price_work(bo, id, 4, 850.5, "In plywood")
  expect approve_order(ann, id) fails e and e.message.contains("has signed it")
  sign_order(bo, id)
  approve_order(ann, id)

  reword_work(ann, id, 4, "Replace the rotten subfloor and one joist")
  drop_work(ann, id, 2)
  expect sign_order(bo, id) fails e and e.message.contains("needs a fresh price")
  price_work(bo, id, 4, 1100)
  sign_order(bo, id)
  approve_order(ann, id)
}

// Sends the calls all at once, and returns their replies. The rest of the scene is played again for
// each order that they're tried in.
pub fn race(requests: [Call]) -> List<Reply> {
  simulate(only: [], () => tasks.map_index(requests.size, i => requests[i].send()))
}
