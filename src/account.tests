// Scenes get their users from `joined`, `signed_in` and `join_by_form`, and from people.tests.
import test_tabs { BrowserTab, open_tab }
import unicode
import server/scenarios {
  Checkpoint, Reply, TestClient, anonymous, as_user, becomes_true, checkpoint, kill, last_as_reply,
  start,
}
import ./main { play, play_with }
import ./people { invited }

// `Server.FILE.NAME(…)` makes the call that the page would. A client's `send` sends it and returns
// the result, or fails as it would on the page. `post_call` returns the whole reply.
pub fn joined(name: Str) -> TestClient {
  if not anyone_may_join { return invited(name).0 }
  since = checkpoint()
  _ = post_join(name, none)
  as_user(name).with_login(post_join(name, mailed_code(name, since)))
}

fn post_join(name: Str, code: Text?) -> Reply {
  anonymous().post_call(Server.account.join(name, "{name}@example.com", "a-password", code))
}

// Returns the code in the newest mail to them, which starts with that or with a link that ends in
// it.
pub fn mailed_code(name: Str, since: Checkpoint) -> Text {
  to_them: Text = "MAIL {name.lower_ascii()}@example.com"
  expect becomes_true(20s, () => not since.outgoing_calls(to_them).is_empty())
  line = copy last_as_reply(since.outgoing_calls(to_them)).body.lines()[0]
  Text(line.cut('#').1 else line)
}

// The settings in `play` add an admin, who is `signed_in("admin")`.
pub fn signed_in(name: Str) -> TestClient {
  signing_in = Server.account.sign_in("{name}@example.com", "a-password")
  as_user(name).with_login(anonymous().post_call(signing_in))
}

pub fn join_by_form(tab: BrowserTab, name: Str) {
  if not anyone_may_join {
    _ = invited(name)
    return sign_in_by_form(tab, name, "a-password")
  }

  tab.click("Create an account")
  tab.type("Email", "{name}@example.com")
  tab.type("Name", name)
  tab.type("Password", "a-password")
  since = checkpoint()
  tab.click("Join")
  tab.type("Code", mailed_code(name, since))
  tab.click("Join")
}

pub fn sign_in_by_form(tab: BrowserTab, name: Str, password: Str) {
  tab.type("Email", "{name}@example.com")
  tab.type("Password", password)
  tab.click("Sign in")
}

test "signing in takes the right password, which its owner can change" with scenarios, test_tabs {
  play(() => {
    (_, tab) = (joined("ann"), open_tab("/"))
    sign_in_by_form(tab, "ann", "a-wrong-one")
    expect tab.is_visible("Those details don't match an account.")
    sign_in_by_form(tab, "ann", "a-password")
    tab.visit("/account")
    tab.type("Current password", "a-password")
    tab.type("New password", "another-password")
    tab.click("Change password")
    expect tab.is_visible("Your password has been changed.")
  })
}

test "nobody joins without the code that was mailed to their address" with scenarios {
  play(() => {
    since = checkpoint()
    _ = post_join("ann", none)
    code = if anyone_may_join { mailed_code("ann", since) } else { "" }
    refusal = if anyone_may_join { "That code is wrong" } else { "You need an invitation" }
    expect post_join("bo", code).contains(refusal)
    expect anonymous().send(Server.account.sign_in("bo@example.com", "a-password")) fails _
  })
}

test "a visitor joins from the welcome screen, and a sign-out clears every tab"
    with scenarios, test_tabs {
  play(() => {
    tab = open_tab("/")
    expect tab.is_visible("Say it back")
    join_by_form(tab, "ann")
    expect tab.is_visible("Your account")
    open_tab("/").click("Sign out")
    expect tab.is_visible("Sign in") and not tab.is_visible("Your account")
  })
}

test "a member can change their name, but not to someone else's" with scenarios, test_tabs {
  play(() => {
    (ann, _) = (joined("ann"), joined("bo"))
    tab = ann.open_tab("/account")
    tab.type("Your name", " BO")
    tab.click("Change name")
    expect tab.is_visible("Someone in the group already goes by that name.")
    tab.type("Your name", "Ann")
    tab.click("Change name")
    expect ann.send(Server.account.my_name()) == "Ann"
  })
}

test "a member can't pass as another by a character that doesn't show" with scenarios {
  play(() => {
    (ann, bo) = (joined("ann"), joined("bo"))
    _ = ann.send(Server.account.rename(Edit.of("ann", "Ann Lee")))
    disguise: UserName = each("Ann\u{a0}Lee", "Ann Lee\u{200b}", "\u{202e}eeL nnA")
    expect bo.send(Server.account.rename(Edit.of("bo", disguise))) fails e and e.kind is :invalid
  })
}

test "nobody renames, joins or is invited as another with other signs, or with no letter"
    with scenarios {
  play(() => {
    (_, bo, admin, since) = (joined("ann"), joined("bo"), signed_in("admin"), checkpoint())
    _ = post_join("cy", none)
    code = if anyone_may_join { mailed_code("cy", since) } else { "" }
    (taken, no_letter) = ("already goes by that name", "at least one letter or digit")
    names: List<(UserName, Str)> = [
      ("ann\u{fffc}", taken),
      ("ann\u{fff9}", taken),
      ("a\u{200a}nn", taken),
      ("A nn", taken),
      ("ann.", taken),
      ("\u{fffc}", no_letter),
      ("\u{3164}", no_letter),
      ("...", no_letter),
    ]
    for (name, why) in names {
      expect bo.post_call(Server.account.rename(Edit.of("bo", name))).contains(why)
      expect admin.post_call(Server.people.invite(name, "di@example.com", :member)).contains(why)
      joining = Server.account.join(name, "cy@example.com", "a-password", code)
      expect not anyone_may_join or anonymous().post_call(joining).contains(why)
    }
  })
}

test "another letter, digit or accent makes a name new, and a member can respell their own"
    with scenarios {
  play(() => {
    (ann, bo) = (joined("ann"), joined("bo"))
    names: List<UserName> = ["bo", "ann2", "Ánn", "Ann Lee", "李明"]
    for i in 1..names.size {
      expect bo.send(Server.account.rename(Edit.of(names[i - 1], names[i]))) == names[i]
    }

    expect ann.send(Server.account.rename(Edit.of("ann", "Ann."))) == "Ann."
  })
}

test "nobody joins or is invited under a name that's taken" with scenarios {
  play(() => {
    inviting = Server.people.invite("ADMIN", "cy@example.com", :member)
    expect signed_in("admin").send(inviting) fails e and e.message.contains("already goes by")
    if not anyone_may_join { return }

    since = checkpoint()
    _ = post_join("bo", none)
    code = mailed_code("bo", since)
    joining = Server.account.join("admin", "bo@example.com", "a-password", code)
    expect anonymous().post_call(joining).contains("already goes by")
    expect post_join("bo", code).status() == 200
  })
}

test "the first admin is added even if a member already goes by Admin" with scenarios {
  if not anyone_may_join { return }
  play_with([], () => {
    _ = joined("Admin")
    kill()
    start(["ADMIN_EMAIL=owner@example.com", "ADMIN_PASSWORD=a-password"])
    expect signed_in("owner").send(Server.account.my_name()) == "Admin 2"
  })
}

// ## Names that read alike

fn may_take(name: Str, beside: UserName = "Ann Lee") -> Bool {
  var db = State {}
  set_name(edit db, "ann", beside)
  set_name(edit db, "bo", UserName.of(name) else return false) catch _ { return false }
  true
}

fn chars_with(property: Str) -> List<Char> {
  var found = List<Char>()
  for range in (unicode.property_ranges(property) else never).chunks(2) {
    for code in range[0]..=range[1] { found.push(Char.of(u32(code)) else never) }
  }

  found
}

test "no character that doesn't show makes a name, or makes a taken one new" {
  for unseen in chars_with(each("White_Space", "Default_Ignorable_Code_Point", "Control")) {
    for name in ["{unseen}", "{unseen}Ann Lee", "Ann {unseen}Lee", "Ann Lee{unseen}"] {
      expect not may_take(name)
    }
  }
}

// The large ranges of private and unassigned characters are tried at their ends.
fn chars_in(category: Str) -> List<Char> {
  var found = List<Char>()
  for range in (unicode.category_ranges(category) else never).chunks(2) {
    for code in range[0]..=range[1] {
      if category is "Co" | "Cn" and range[0] < code < range[1] { continue }
      found.push(Char.of(u32(code)) else never)
    }
  }

  found
}

test "nothing but a letter or a digit makes a name, or makes a taken one new" {
  set_time_limit(2m)
  for char in chars_in(each("P", "S", "Z", "Cc", "Cf", "Co", "Cn")) {
    // Some symbols are another way to write a letter, and the next test has those.
    if unicode.nfkc("{char}").chars.any(it => unicode.is_letter(it) or unicode.is_digit(it)) {
      continue
    }

    for name in ["{char}", "{char}A{char}nnLee{char}"] { expect not may_take(name) }
  }
}

test "a symbol that's another way to write a letter counts as that letter" {
  expect not may_take("Ⓐnn Lee") and not may_take("山\u{2f65}", beside: "山田")
}

test "an accent counts wherever it's drawn on a letter, but isn't a name" {
  for accent in chars_in("M") {
    expect not may_take("{accent}") and not may_take("{accent}Ann Lee")
  }

  for between in ["", "\u{34f}", "\u{200a}", "\u{fffc}"] {
    expect not may_take("A{between}\u{301}nn", beside: "Ánn")
  }

  expect may_take("किम", beside: "कम")
}

test "a letter or a mark that's drawn as a blank doesn't count" {
  blank = each('\u{3164}', '\u{13441}', '\u{13442}', '\u{16fe4}')
  expect not may_take("{blank}") and not may_take("Ann Lee{blank}")
}

test "a name can have any kind of gap between its words, but that doesn't make it new" {
  for gap in chars_with("White_Space") + ['\u{2800}', '\u{3164}', '\u{ffa0}'] {
    expect not may_take("Ann{gap}Lee") and may_take("Bo{gap}Lee")
  }
}

test "no name can change the order in which its letters are shown" {
  // The three marks only act as an unseen letter would.
  for control in chars_with("Bidi_Control") {
    expect may_take("{control}eeL nnA") == (control is '\u{61c}' | '\u{200e}' | '\u{200f}')
  }
}

test "a name in any script can be taken, but only once" {
  name: UserName = each("Ann Lée", "山田\u{3000}太郎", "علی\u{200c}رضا", "Bo ❤\u{fe0f}", "Анна")
  expect may_take(name)
  for form in [unicode.nfd(name), unicode.nfkc(name), unicode.upper(name)] {
    expect not may_take(form, beside: name)
  }
}
