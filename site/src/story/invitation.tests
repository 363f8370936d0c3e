// Runs a test once for each of the evening's rooms, and for five seeds with each crowd.
pub fn any_room() -> Invitation {
  if each(true, false) { return :room(each(1..=chapters.size)) }
  :gatecrash("olive {each(0..5)}", each(Crowd.all))
}

test "a link keeps its seed as it was spelled, and so keeps its room" {
  seed = each("nan’s trifle", "damp  flan", "cre\u{300}me")
  expect Invitation.from_link(seed, :cosy) == Invitation.gatecrash(seed, :cosy)
}

test "whatever is typed, its link reads back as the same seed" (typed: Text) {
  chosen = Invitation.from_words(typed, :cosy)
  expect (chosen is none) == unicode.trim(typed).is_empty()
  if chosen is some(:gatecrash(seed, _)) { expect Invitation.from_link(seed, :cosy) == chosen }
}

// Each row is a piece of a seed, and the other ways of typing it that README.md lists. The accent
// and the Greek letters are here because they depend on their neighbors.
table Scrap | plain: Str | others: Str {
  double    | "\""       | "“ ” „ \u{201f} « »"
  single    | "'"        | "‘ ’ ‚ ‛ ‹ ›"
  sharp_s   | "ss"       | "ß ẞ SS Ss"
  dotted_i  | "i"        | "I İ I\u{307} i\u{307}"
  grave_e   | "è"        | "È e\u{300} E\u{300}"
  acute     | "\u{301}"  | "\u{301}"
  sigma     | "ΑΣ"       | "αΣ"
}

test "any mix of the spellings that count as alike gives one seed" (scraps: List<(Scrap, u8)>) {
  var plain = "", typed = ""
  for (scrap, pick) in scraps {
    others = scrap.others.words().list()
    plain.add(scrap.plain)
    typed.add(others[Int(pick) % others.size])
  }

  expect Invitation.from_words(typed, :cosy)
    == Invitation.from_link(unicode.nfc(unicode.lower(plain)), :cosy)
}

test "each of those spellings is folded when it's typed, and never in a link" {
  scrap = each(Scrap.all)
  for other in scrap.others.words() {
    expect Invitation.from_words("ΑΣ{other}α", :cosy)
      == Invitation.from_words("ΑΣ{scrap.plain}α", :cosy)
    expect Invitation.from_link(other, :cosy) == Invitation.gatecrash(unicode.lower(other), :cosy)
  }
}

test "a seed's walls are the color that they always have been" {
  seeds = ["abc", "trifle", "flan 11", "olive 3"]
  expect seeds.map(seed => "{Invitation.gatecrash(seed, :cosy).venue().paint}")
    == ["#6f9a4a", "#2f7a8c", "#7a62a8", "#c98a3a"]
}
