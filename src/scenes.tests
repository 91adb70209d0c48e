// What the scenes share. In each, Ann opens a dispute with Bo, and Mo moderates it.
import calls { ExportCall }
import server/scenarios { TestClient }
import ./disputes { Proposal }
import ./people { invited }

pub data Trio {
  ann: TestClient,
  bo: TestClient,
  mo: TestClient,
  ann_id: Text,
  bo_id: Text,
  mo_id: Text,
}

pub fn Trio.new() -> Trio {
  ((ann, ann_id), (bo, bo_id), (mo, mo_id)) = (invited("ann"), invited("bo"), invited("mo"))
  Trio { ann, bo, mo, ann_id, bo_id, mo_id }
}

pub fn Trio.proposal(self) -> Proposal {
  Proposal {
    question: "Should we keep bees?",
    position: "Yes, two hives",
    opponent_id: @bo_id,
    moderator_id: @mo_id,
  }
}

// Returns what the person is told, or "" if the call worked.
pub fn refusal<T: Owned>(client: TestClient, call: ExportCall<T>) -> Text {
  _ = client.send(call) catch error { return error.message }
  ""
}
