// These tests break each rule on purpose, and ask the store's rules who could do that.
import ../share/posts { Act }
import ./dispute { bees }
import ./exchange { anns_exchange, returns }
import ./rule_trials { ended, passes_rules, state_with, who_may }

// Each kept wording comes with its post's place, and the revision that it's kept under.
fn with_exchange(exchange: Exchange, kept: [(Int, Int, Text)] = []) -> State {
  var made = state_with(bees(), [exchange])
  for (place, revision, wording) in kept {
    made.earlier_wordings.insert(("bees", 1, place, revision), wording)
  }

  made
}

fn with_point_fixed(was: Exchange) -> State {
  with_exchange(Exchange { ..was, point: "Hives help." }, [(0, 1, "Bees help.")])
}

fn who_may_fix_point(was: Exchange) -> List<Text> {
  who_may(with_exchange(was), with_point_fixed(was))
}

fn who_may_fix_summary(was: Exchange, index: Int) -> List<Text> {
  :summarized(wording) = was.steps[index].act else panic("that step isn't a summary")
  var now = copy was
  now.steps[index].act = :summarized("Fixed")
  who_may(with_exchange(was), with_exchange(now, [(index + 1, 1, Text(wording))]))
}

test "only its author can fix a post, and only until it has had a reply" {
  acts = each(
    returns(3, then: [:ruled_unfair("No."), :summarized("So"), :ruled_fair("Yes.")]),
    returns(1, then: [:summarized("So"), :accepted]),
  )
  for count in 0..=acts.size {
    exchange = anns_exchange(acts[..count])
    expect who_may_fix_point(exchange).join(" ") == if count == 0 { "ann" } else { "" }
    for index, act in acts[..count] {
      if act is not :summarized(_) { continue }
      expect who_may_fix_summary(exchange, index).join(" ")
        == if index == count - 1 { "bo" } else { "" }
    }
  }
}

test "a post can't be fixed once it's ten minutes old" {
  (age, is_in_time) = each((10m - 1ms, true), (10m, false))
  var old_point = anns_exchange([]), old_summary = anns_exchange([:summarized("So")])
  old_point.made_at = Moment.epoch() - age
  old_summary.steps[0].at = Moment.epoch() - age
  expect who_may_fix_point(old_point).has("ann") == is_in_time
  expect who_may_fix_summary(old_summary, 0).has("bo") == is_in_time
  expect who_may_fix_summary(
    Exchange { ..old_point, steps: anns_exchange([:summarized("So")]).steps },
    0,
  ) == ["bo"]
}

test "nobody can fix a summary that was accepted or ruled fair" {
  expect who_may_fix_summary(anns_exchange([:summarized("So"), :accepted]), 0).is_empty()
  expect who_may_fix_summary(anns_exchange(returns(3, then: [:ruled_fair("Yes.")])), 4).is_empty()
}

test "a fix has to raise the revision, and can't be made once the dispute has ended" {
  (unfixed, fixed) = (with_exchange(anns_exchange([])), with_point_fixed(anns_exchange([])))
  expect not passes_rules(unfixed, fixed, "ann")

  (before, after) = (ended(unfixed, :withdrawn, "ann"), ended(fixed, :withdrawn, "ann"))
  expect who_may(before, after).is_empty() and not passes_rules(before, after, "ann")
}

test "a fix can't change a correction, a verdict, an author or a time" {
  was = anns_exchange(returns(1))
  var now = copy was
  match each(0..6) {
    0 => now.steps[1].act = each(Act.returned("Not at all."), :accepted)
    1 => now.steps[1].author_id = "mo"
    2 => now.steps[0].author_id = "mo"
    3 => now.steps[0].at += 1m
    4 => now.speaker_id = "bo"
    else => now.made_at += 1m
  }

  expect who_may(with_exchange(was), with_exchange(now)).is_empty()
}

test "a fix has to keep the true earlier wording, in its place" {
  was = anns_exchange([])
  kept: List<(Int, Int, Text)> = each(
    [],
    [(0, 1, "Wasps help.")],
    [(0, 0, "Bees help.")],
    [(1, 1, "Bees help.")],
    [(0, 1, "Bees help."), (0, 2, "Bees help.")],
    [(0, 1, "Bees help."), (1, 1, "So")],
  )
  after = with_exchange(Exchange { ..was, point: "Hives help." }, kept)
  expect who_may(with_exchange(was), after).is_empty()

  summarized = with_exchange(anns_exchange([:summarized("So")]))
  expect who_may(summarized, with_exchange(anns_exchange([:summarized("Fixed")]))).is_empty()
}

test "an earlier wording can't be made up, changed or removed" {
  exchange = anns_exchange([])
  (unfixed, fixed) = (with_exchange(exchange), with_exchange(exchange, [(0, 1, "Bess help.")]))
  expect who_may(unfixed, fixed).is_empty() and who_may(fixed, unfixed).is_empty()
  expect who_may(fixed, with_point_fixed(exchange)).is_empty()
}
