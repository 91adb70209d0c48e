// What the scenes share. In each, Ann opens a dispute with Bo, and Mo moderates it.
import calls { Edit, ExportCall, Seen }
import tasks
import test_tabs { BrowserTab, css }
import server/scenarios { Call, TestClient, wait }
import ../share/terms { Terms }
import ../share/words { Line, Point, Question, Summary }
import ./agreements
import ./disputes { NewDispute }
import ./exchange { PostId }
import ./fixes
import ./moves
import ./people { invited }
import ./revisions { Version }
import ./transcript { Transcript }

pub data Trio {
  ann: TestClient,
  bo: TestClient,
  mo: TestClient,
  ann_id: Text,
  bo_id: Text,
  mo_id: Text,
}

pub fn Trio.new() -> Trio {
  ((ann, ann_id), (bo, bo_id), (mo, mo_id)) = (invited("ann"), invited("bo"), invited("mo"))
  Trio { ann, bo, mo, ann_id, bo_id, mo_id }
}

pub fn Trio.new_dispute(self) -> NewDispute {
  NewDispute {
    question: "Should we keep bees?",
    position: "Yes, two hives",
    opponent_id: @bo_id,
    moderator_id: @mo_id,
  }
}

// Ann invites Bo to a dispute.
pub fn Trio.invite(self, question: Question = "Should we keep bees?") -> Debate {
  id = @ann.send(Server.disputes.start(NewDispute { ..@new_dispute(), question }))
  Debate { id, ann: @ann, bo: @bo, mo: @mo }
}

// Bo takes the other side, and Ann makes the first point.
pub fn Trio.begin(self) -> Debate {
  debate = @invite()
  @bo.send(Server.moves.take_side(debate.seen(), "No, not near the school"))
  @ann.send(Server.moves.open(debate.seen(), "Bees would double our harvest."))
  debate
}

// Each has accepted the other's summary, so Ann's rebuttal is unlocked.
pub fn Trio.hear_both(self) -> Debate {
  debate = @begin()
  debate.agree_on("You like bees.")
  @bo.send(Server.moves.rebut(debate.seen(), "They sting."))
  @ann.send(Server.moves.summarize(debate.seen(), "You fear for the children."))
  @bo.send(Server.moves.accept(debate.seen()))
  debate
}

// A dispute on the scene's server, with the people in it.
pub data Debate { id: Text, ann: TestClient, bo: TestClient, mo: TestClient }

pub fn Debate.tab_of(self, client: TestClient) -> BrowserTab { client.open_tab("/disputes/{@id}") }

pub fn Debate.transcript(self) -> Transcript { @mo.send(Server.transcript.read(@id)) }
pub fn Debate.seen(self) -> Seen<Version> { Seen.of(@transcript().version) }

pub fn Debate.summarize(self, summary: Summary) {
  @bo.send(Server.moves.summarize(@seen(), summary))
}

// Bo summarizes Ann's point, and she accepts it.
pub fn Debate.agree_on(self, summary: Summary) {
  @summarize(summary)
  @ann.send(Server.moves.accept(@seen()))
}

// Ann returns that many of Bo's summaries.
pub fn Debate.return_summaries(self, count: Int) {
  for attempt in 1..=count {
    @summarize("Try {attempt}")
    @ann.send(Server.moves.send_back(@seen(), "Correction {attempt}"))
  }
}

// A post in the first exchange.
pub fn Debate.post(self, place: Int) -> PostId { PostId { dispute_id: @id, number: 1, place } }

// The call that fixes the first point, from a screen that's up to date.
pub fn Debate.point_fix(self, wording: Point) -> ExportCall<Point> {
  was = Point.of(@transcript().exchanges[0].point) else never
  Server.fixes.point(@id, 1, Edit.of(was, wording))
}

pub fn Debate.summary_fix(self, place: Int, was: Summary, wording: Summary) -> ExportCall<Summary> {
  Server.fixes.summary(@post(place), Edit.of(was, wording))
}

pub fn Debate.earlier_wordings(self, place: Int) -> List<Text> {
  @mo.send(Server.fixes.earlier_wordings(@post(place)))
}

pub fn agreeing(line: Line) -> Terms { Terms { agreed: [line] } }

pub fn Debate.propose(self, line: Line) {
  @ann.send(Server.agreements.propose(@seen(), agreeing(line)))
}

// Ann, Bo and Ann each send a draft.
pub fn Debate.send_three_drafts(self) {
  @propose("Two hives")
  @bo.send(Server.agreements.amend(@seen(), agreeing("One hive")))
  @ann.send(Server.agreements.amend(@seen(), agreeing("One hive, behind a fence")))
}

pub fn Debate.ask_for_draft(self) {
  @send_three_drafts()
  @bo.send(Server.agreements.ask_moderator(@seen()))
}

// two_worlds can't make up a draft, so its scenes have each outsider send some.
pub fn Debate.try_drafts(self, outsiders: [TestClient]) {
  (seen, terms) = (@seen(), agreeing("Two hives"))
  for outsider in outsiders {
    _ = outsider.post_call(Server.agreements.propose(seen, terms))
    _ = outsider.post_call(Server.agreements.amend(seen, terms))
    _ = outsider.post_call(Server.agreements.write_draft(seen, terms))
  }
}

// Nor can it make up a fix.
pub fn Debate.try_fixes(self, outsiders: [TestClient]) {
  for outsider in outsiders {
    _ = outsider.post_call(@point_fix("Hives would help."))
    _ = outsider.post_call(@summary_fix(1, "You like beers.", "You like bees."))
  }
}

// Gives every open screen time to show the latest change, and to store what has been typed in it.
pub fn catch_up() { wait(2s) }

pub fn press(tab: BrowserTab, button: Str) {
  tab.click(button)
  catch_up()
}

pub fn write(tab: BrowserTab, field: Str, text: Str, button: Str) {
  tab.type(field, text)
  press(tab, button)
}

pub fn is_stopped(tab: BrowserTab) -> Bool {
  tab.has_text(css("body"), "That wasn't saved, because this has changed since you opened it.")
}

// Returns what the person is told, or "" if the call worked.
pub fn refusal<T: Owned>(client: TestClient, call: ExportCall<T>) -> Text {
  _ = client.send(call) catch error { return error.message }
  ""
}

// Sends three calls together, expects one to work and the others to be refused, and returns which
// one worked. A simulation tries few orders of a scene this long, so it's run for each order of
// sending, both at one instant and just apart.
pub fn race<T: Owned>(tries: [(TestClient, ExportCall<T>)]) -> Int {
  race_requests(tries.map(((client, call)) => client.new_call(call)))
}

// The same, for calls whose results have different types.
pub fn race_requests(tries: [Call]) -> Int {
  order = each([0, 1, 2], [0, 2, 1], [1, 0, 2], [1, 2, 0], [2, 0, 1], [2, 1, 0])
  gap = each(0ms, 2ms)
  statuses = simulate(only: [], () => tasks.map_index(3, place => {
    wait(gap * place)
    tries[order[place]].send().status()
  }))

  expect statuses.count(it => it == 200) == 1 and statuses.count(it => it is 400..=499) == 2
  order[statuses.find(200) else never]
}
