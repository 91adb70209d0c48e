// These tests break each rule on purpose, and ask the store's rules who could do that.
import ../share/terms { Terms }
import ./dispute { Outcome, bees }
import ./drafting { SideNames }
import ./exchange { Exchange, anns_exchange }
import ./rule_trials { ended, passes_rules, state_with, who_may, who_may_sign }

fn accepted(speaker_id: Str) -> Exchange {
  Exchange { ..anns_exchange([:summarized("So"), :accepted]), speaker_id }
}

// The drafting follows the last of the exchanges.
fn state_after(exchanges: [Exchange], drafting: Drafting?) -> State {
  var made = state_with(bees(), exchanges)
  made.names.insert("ann", "Ann")
  made.names.insert("bo", "Bo")
  if drafting is some(saved) { made.draftings.insert(("bees", exchanges.size), saved) }
  made
}

// Both sides have been said back, and the drafting takes the place of Ann's rebuttal.
fn with_drafting(drafting: Drafting?) -> State {
  state_after([accepted("ann"), accepted("bo")], drafting)
}

fn rebutted(original: State, speaker_id: Str) -> State {
  var state = copy original
  state.exchanges.insert(("bees", 3), Exchange { ..anns_exchange([]), speaker_id })
  state
}

fn who_may_change(was: Drafting?, now: Drafting?) -> List<Text> {
  who_may(with_drafting(was), with_drafting(now))
}

fn draft(author_id: Str, signers: Signers) -> Draft {
  names = SideNames { opener: "Ann", opponent: "Bo" }
  Draft { author_id, at: Moment.epoch(), terms: Terms { agreed: ["Two hives"] }, signers, names }
}

fn first() -> Drafting { Drafting { current: draft("ann", :only(:opener)) } }
fn second() -> Drafting { first().followed_by(draft("bo", :only(:opponent))) }
fn third() -> Drafting { second().followed_by(draft("ann", :only(:opener))) }
fn asked() -> Drafting { Drafting { ..third(), asker: :opponent } }
fn fourth() -> Drafting { asked().followed_by(draft("mo", :nobody)) }
fn put_aside() -> Drafting { Drafting { ..first(), set_aside_by: "bo" } }

fn signed(take drafting: Drafting, signers: Signers) -> Drafting {
  drafting.current.signers = signers
  drafting
}

fn reworded(take drafting: Drafting) -> Drafting {
  drafting.current.terms = Terms { agreed: ["No hives"] }
  drafting
}

test "a proposal comes from the side whose rebuttal is unlocked, once both are said back" {
  bos = Drafting { current: draft("bo", :only(:opponent)) }
  expect who_may_change(none, first()) == ["ann"]
  expect who_may_change(none, bos).is_empty()

  unheard = Exchange { ..anns_exchange([]), speaker_id: "bo" }
  too_soon: List<(List<Exchange>, Drafting)> = [
    ([accepted("ann")], bos),
    ([accepted("ann"), unheard], first()),
  ]
  for (exchanges, proposal) in too_soon {
    expect who_may(state_after(exchanges, none), state_after(exchanges, proposal)).is_empty()
  }
}

test "a new draft is in its sender's name, and has no signature but theirs" {
  expect who_may_change(first(), second()) == ["bo"]
  expect who_may_change(asked(), fourth()) == ["mo"]
  expect who_may_change(none, signed(first(), :only(:opponent))).is_empty()
  expect who_may_change(first(), signed(second(), :only(:opener))).is_empty()
  expect who_may_change(first(), first().followed_by(draft("ann", :only(:opponent)))).is_empty()
  expect who_may_change(asked(), signed(fourth(), :only(:opponent))).is_empty()
}

fn with_names(take drafting: Drafting, names: SideNames?) -> Drafting {
  drafting.current.names = names
  drafting
}

test "a draft is sent with the sides' own names, and can be answered but not renamed afterwards" {
  other: SideNames? = each(
    none,
    SideNames { opener: "Ann", opponent: "The committee" },
    SideNames { opener: "The committee", opponent: "Bo" },
  )
  expect who_may_change(none, with_names(first(), other)).is_empty()
  expect who_may_change(first(), with_names(second(), other)).is_empty()
  expect who_may_change(asked(), with_names(fourth(), other)).is_empty()

  earlier = with_names(first(), other)
  expect who_may_agree(earlier, signed(earlier, :both)) == ["bo"]
  expect who_may_change(earlier, earlier.followed_by(second().current)) == ["bo"]
  expect who_may_agree(earlier, signed(first(), :both)).is_empty()
  expect who_may_change(earlier, second()).is_empty()
}

fn who_may_agree(was: Drafting?, now: Drafting?) -> List<Text> {
  who_may_sign(with_drafting(was), :admin, id => ended(with_drafting(now), :agreed, id))
}

test "an agreement takes each side's own signature, on the same words" {
  half_signed = signed(fourth(), :only(:opponent))
  expect who_may_agree(first(), signed(first(), :both)) == ["bo"]
  expect who_may_change(fourth(), half_signed) == ["bo"]
  expect who_may_agree(half_signed, signed(fourth(), :both)) == ["ann"]

  expect who_may_agree(none, none).is_empty()
  expect who_may_agree(first(), first()).is_empty()
  expect who_may_agree(fourth(), signed(fourth(), :both)).is_empty()
  expect who_may_agree(first(), signed(second(), :both)).is_empty()
  expect who_may_agree(first(), reworded(signed(first(), :both))).is_empty()
}

test "the second signature ends the dispute, and the agreement never changes" {
  agreement = signed(first(), :both)
  expect who_may_change(first(), agreement).is_empty()
  expect who_may(with_drafting(first()), ended(with_drafting(agreement), :withdrawn, "bo"))
    .is_empty()

  before = ended(with_drafting(agreement), :agreed, "bo")
  tampered: Drafting? = each(none, reworded(agreement), agreement.followed_by(first().current))
  expect who_may(before, ended(with_drafting(tampered), :agreed, "bo")).is_empty()
}

test "a draft isn't reworded or removed, and setting aside is final" {
  expect who_may_change(first(), put_aside()) == ["bo"]
  expect who_may_change(put_aside(), first()).is_empty()
  expect who_may_change(put_aside(), put_aside().followed_by(first().current)).is_empty()
  expect who_may_change(first(), none).is_empty()
  expect who_may_change(first(), reworded(first())).is_empty()
  expect who_may_change(first(), reworded(first()).followed_by(second().current)).is_empty()
}

test "nobody answers their own draft, or a draft in a dispute that has ended" {
  expect who_may_change(first(), Drafting { ..first(), set_aside_by: "ann" }).is_empty()
  expect who_may_change(fourth(), signed(fourth(), :only(:opener))).is_empty()

  before = ended(with_drafting(first()), :withdrawn, "ann")
  expect who_may(before, ended(with_drafting(second()), :withdrawn, "ann")).is_empty()
}

test "only the moderator writes a fourth draft, and only once the third's reader asks" {
  expect who_may_change(third(), asked()) == ["bo"]
  expect who_may_change(second(), Drafting { ..second(), asker: :opener }).is_empty()
  expect who_may_change(third(), third().followed_by(second().current)).is_empty()
  expect who_may_change(third(), fourth()).is_empty()
}

test "nobody rebuts, is persuaded or still differs until the drafting is set aside" {
  (drafting, aside) = (with_drafting(first()), with_drafting(put_aside()))
  expect who_may(drafting, rebutted(drafting, "ann")).is_empty()
  expect who_may(with_drafting(none), rebutted(drafting, "ann")).is_empty()
  expect who_may(aside, rebutted(aside, "ann")) == ["ann"]
  expect who_may(aside, rebutted(aside, "bo")).is_empty()

  outcome = each(Outcome.persuaded, :still_differ)
  expect who_may(drafting, ended(drafting, outcome, "ann")).is_empty()
  expect who_may(aside, ended(aside, outcome, "ann")) == ["ann"]
}

test "a draft has to raise the revision" {
  expect not passes_rules(with_drafting(first()), with_drafting(second()), "bo")
}
