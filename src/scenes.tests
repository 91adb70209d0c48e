// What the scenes share. In each, Ann opens a dispute with Bo, and Mo moderates it.
import calls { ExportCall, Seen }
import test_tabs { BrowserTab }
import server/scenarios { TestClient }
import ../share/words { Question, Summary }
import ./disputes { Proposal }
import ./moves { Version }
import ./people { invited }
import ./transcript { Transcript }

pub data Trio {
  ann: TestClient,
  bo: TestClient,
  mo: TestClient,
  ann_id: Text,
  bo_id: Text,
  mo_id: Text,
}

pub fn Trio.new() -> Trio {
  ((ann, ann_id), (bo, bo_id), (mo, mo_id)) = (invited("ann"), invited("bo"), invited("mo"))
  Trio { ann, bo, mo, ann_id, bo_id, mo_id }
}

pub fn Trio.proposal(self) -> Proposal {
  Proposal {
    question: "Should we keep bees?",
    position: "Yes, two hives",
    opponent_id: @bo_id,
    moderator_id: @mo_id,
  }
}

// Ann invites Bo to a dispute.
pub fn Trio.invite(self, question: Question = "Should we keep bees?") -> Debate {
  id = @ann.send(Server.disputes.start(Proposal { ..@proposal(), question }))
  Debate { id, ann: @ann, bo: @bo, mo: @mo }
}

// Bo takes the other side, and Ann makes the first point.
pub fn Trio.begin(self) -> Debate {
  debate = @invite()
  @bo.send(Server.moves.take_side(debate.seen(), "No, not near the school"))
  @ann.send(Server.moves.open(debate.seen(), "Bees would double our harvest."))
  debate
}

// A dispute on the scene's server, with the people in it.
pub data Debate { id: Text, ann: TestClient, bo: TestClient, mo: TestClient }

pub fn Debate.tab_of(self, client: TestClient) -> BrowserTab { client.open_tab("/disputes/{@id}") }

pub fn Debate.transcript(self) -> Transcript { @mo.send(Server.transcript.read(@id)) }
pub fn Debate.seen(self) -> Seen<Version> { Seen.of(@transcript().version) }

pub fn Debate.summarize(self, summary: Summary) {
  @bo.send(Server.moves.summarize(@seen(), summary))
}

// Bo summarizes Ann's point, and she accepts it.
pub fn Debate.agree_on(self, summary: Summary) {
  @summarize(summary)
  @ann.send(Server.moves.accept(@seen()))
}

// Ann returns that many of Bo's summaries.
pub fn Debate.return_summaries(self, count: Int) {
  for attempt in 1..=count {
    @summarize("Try {attempt}")
    @ann.send(Server.moves.send_back(@seen(), "Correction {attempt}"))
  }
}

// Returns what the person is told, or "" if the call worked.
pub fn refusal<T: Owned>(client: TestClient, call: ExportCall<T>) -> Text {
  _ = client.send(call) catch error { return error.message }
  ""
}
