// Which names count as the same, and which can't be taken at all.
import calls { Edit }
import server/scenarios { anonymous, checkpoint }
import ../share/joining { anyone_may_join }
import ../share/words { UserName }
import ./account { joined, mailed_code, post_join, set_name, signed_in }
import ./main { play }
import ./people
import ./state { State }

test "names that differ only in capitals, spacing or signs are the same name" {
  expect spelling_of(" bo  DIDDLEY ") == spelling_of("Bo Diddley")
  expect spelling_of("Ann E.") == spelling_of("Anne") and spelling_of("Anné") != spelling_of("Anne")
}

fn may_take(name: Str, beside: UserName = "Ann Lee") -> Bool {
  var db = State {}
  set_name(edit db, "ann", beside)
  set_name(edit db, "bo", UserName.of(name) else return false) catch _ { return false }
  true
}

fn chars_with(property: Str) -> List<Char> {
  var found = List<Char>()
  for range in (unicode.property_ranges(property) else never).chunks(2) {
    for code in range[0]..=range[1] { found.push(Char.of(u32(code)) else never) }
  }

  found
}

test "no character that doesn't show makes a name, or makes a taken one new" {
  for unseen in chars_with(each("White_Space", "Default_Ignorable_Code_Point", "Control")) {
    for name in ["{unseen}", "{unseen}Ann Lee", "Ann {unseen}Lee", "Ann Lee{unseen}"] {
      expect not may_take(name)
    }
  }
}

// The large ranges of private and unassigned characters are tried at their ends.
fn chars_in(category: Str) -> List<Char> {
  var found = List<Char>()
  for range in (unicode.category_ranges(category) else never).chunks(2) {
    for code in range[0]..=range[1] {
      if category is "Co" | "Cn" and range[0] < code < range[1] { continue }
      found.push(Char.of(u32(code)) else never)
    }
  }

  found
}

test "nothing but a letter or a digit makes a name, or makes a taken one new" {
  set_time_limit(2m)
  for char in chars_in(each("P", "S", "Z", "Cc", "Cf", "Co", "Cn")) {
    // Some symbols are another way to write a letter, and the next test has those.
    if unicode.nfkc("{char}").chars.any(it => unicode.is_letter(it) or unicode.is_digit(it)) {
      continue
    }

    for name in ["{char}", "{char}A{char}nnLee{char}"] { expect not may_take(name) }
  }
}

test "a symbol that's another way to write a letter counts as that letter" {
  expect not may_take("Ⓐnn Lee") and not may_take("山\u{2f65}", beside: "山田")
}

test "an accent counts wherever it's drawn on a letter, but isn't a name" {
  for accent in chars_in("M") {
    expect not may_take("{accent}") and not may_take("{accent}Ann Lee")
  }

  for between in ["", "\u{34f}", "\u{200a}", "\u{fffc}"] {
    expect not may_take("A{between}\u{301}nn", beside: "Ánn")
  }

  expect may_take("किम", beside: "कम")
}

test "a letter or a mark that's drawn as a blank doesn't count" {
  blank = each('\u{3164}', '\u{13441}', '\u{13442}', '\u{16fe4}')
  expect not may_take("{blank}") and not may_take("Ann Lee{blank}")
}

test "a name can have any kind of gap between its words, but that doesn't make it new" {
  for gap in chars_with("White_Space") + ['\u{2800}', '\u{3164}', '\u{ffa0}'] {
    expect not may_take("Ann{gap}Lee") and may_take("Bo{gap}Lee")
  }
}

test "no name can change the order in which its letters are shown" {
  // The three marks only act as an unseen letter would.
  for control in chars_with("Bidi_Control") {
    expect may_take("{control}eeL nnA") == (control is '\u{61c}' | '\u{200e}' | '\u{200f}')
  }
}

test "a name in any script can be taken, but only once" {
  name: UserName = each("Ann Lée", "山田\u{3000}太郎", "علی\u{200c}رضا", "Bo ❤\u{fe0f}", "Анна")
  expect may_take(name)
  for form in [unicode.nfd(name), unicode.nfkc(name), unicode.upper(name)] {
    expect not may_take(form, beside: name)
  }
}

// ## Through the server

test "a member can't pass as another by a character that doesn't show" with scenarios {
  play(() => {
    (ann, bo) = (joined("ann"), joined("bo"))
    _ = ann.send(Server.account.rename(Edit.of("ann", "Ann Lee")))
    disguise: UserName = each("Ann\u{a0}Lee", "Ann Lee\u{200b}", "\u{202e}eeL nnA")
    expect bo.send(Server.account.rename(Edit.of("bo", disguise))) fails e and e.kind is :invalid
  })
}

test "nobody renames, joins or is invited as another with other signs, or with no letter"
    with scenarios {
  play(() => {
    (_, bo, admin, since) = (joined("ann"), joined("bo"), signed_in("admin"), checkpoint())
    _ = post_join("cy", none)
    code = if anyone_may_join { mailed_code("cy", since) } else { "" }
    (taken, no_letter) = ("already goes by that name", "at least one letter or digit")
    names: List<(UserName, Str)> = [
      ("ann\u{fffc}", taken),
      ("ann\u{fff9}", taken),
      ("a\u{200a}nn", taken),
      ("A nn", taken),
      ("ann.", taken),
      ("\u{fffc}", no_letter),
      ("\u{3164}", no_letter),
      ("...", no_letter),
    ]
    for (name, why) in names {
      expect bo.post_call(Server.account.rename(Edit.of("bo", name))).contains(why)
      expect admin.post_call(Server.people.invite(name, "di@example.com", :member)).contains(why)
      joining = Server.account.join(name, "cy@example.com", "a-password", code)
      expect not anyone_may_join or anonymous().post_call(joining).contains(why)
    }
  })
}

test "another letter, digit or accent makes a name new, and a member can respell their own"
    with scenarios {
  play(() => {
    (ann, bo) = (joined("ann"), joined("bo"))
    names: List<UserName> = ["bo", "ann2", "Ánn", "Ann Lee", "李明"]
    for i in 1..names.size {
      expect bo.send(Server.account.rename(Edit.of(names[i - 1], names[i]))) == names[i]
    }

    expect ann.send(Server.account.rename(Edit.of("ann", "Ann."))) == "Ann."
  })
}
