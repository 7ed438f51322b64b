// Each keyboard's keys, as what they type and their place on a US keyboard.
table Keyboard | w_place: Str   | s_place: Str | in_w_place: Str | in_s_place: Str {
  us           | "KeyW"         | "KeyS"       | "w"             | "s"
  french       | "KeyZ"         | "KeyS"       | "z"             | "s"
  dvorak       | "Comma"        | "Semicolon"  | ","             | "o"
  colemak      | "KeyW"         | "KeyD"       | "w"             | "r"
  bepo         | "BracketRight" | "KeyK"       | "é"             | "u"
}

fn effort_for(key: Str, code: Str) -> Effort? { effort_of(KeyEvent { key, code }) }

test "on each keyboard W pedals and S brakes, and so do the keys in their US places" {
  for keyboard in Keyboard.all {
    expect effort_for("w", keyboard.w_place) == some(:pedaling)
    expect effort_for("s", keyboard.s_place) == some(:braking)
    expect effort_for(keyboard.in_w_place, "KeyW") == some(:pedaling)
    expect effort_for(keyboard.in_s_place, "KeyS") == some(:braking)
  }
}

test "a letter or an arrow works wherever its key is, even in the other's place" (anywhere: Text) {
  for code in [anywhere[..], "KeyW", "KeyS", "Numpad8", "Numpad2"] {
    for key in ["w", "W", "ArrowUp"] { expect effort_for(key, code) == some(:pedaling) }
    for key in ["s", "S", "ArrowDown"] { expect effort_for(key, code) == some(:braking) }
  }
}

test "the number pad's digits and the browser's shortcuts aren't riding keys" {
  expect effort_for("8", "Numpad8") is none and effort_for("2", "Numpad2") is none
  expect effort_of(KeyEvent { key: "w", code: "KeyZ", ctrl: true }) is none
}
