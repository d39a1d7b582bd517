const places = "QWERTYUIOPASDFGHJKLZXCVBNM"

// What each layout types in those places, with the keys that aren't letters included.
table Layout | is_latin: Bool | typed: Str {
  us         | true           | "q w e r t y u i o p a s d f g h j k l z x c v b n m"
  dvorak     | true           | "' , . p y f g c r l a o e u i d h t n ; q j k x b m"
  french     | true           | "a z e r t y u i o p q s d f g h j k l w x c v b n ,"
  turkish_f  | true           | "f g ğ ı o d r n h p u i e a ü t k m l j ö v c ç z s"
  russian    | false          | "й ц у к е н г ш щ з ф ы в а п р о л д я ч с м и т ь"
  greek      | false          | "; ς ε ρ τ υ θ ι ο π α σ δ φ γ η ξ κ λ ζ χ ψ ω β ν μ"
  hebrew     | false          | "/ ' ק ר א ט ו ן ם פ ש ד ג כ ע י ח ל ך ז ס ב ה נ מ צ"
  arabic     | false          | "ض ص ث ق ف غ ع ه خ ح ش س ي ب ل ا ت ن م ئ ء ؤ ر لا ى ة"
}

fn pressed(code: Str, key: Str, shift: Bool = false) -> Shortcut? {
  var fresh = shortcuts.Listener()
  fresh.press(in_latin(KeyEvent { code, key, shift }), commands)
}

table named_by(letter: Str) -> Shortcut? {
  "r"  => :restart
  "p"  => :pause
  "g"  => :ghosts
  "m"  => :sound
  else => none
}

test "a shortcut goes by its letter in a Latin layout, and by its place in any other" {
  for layout in Layout.all {
    typed = layout.typed.words().list()
    expect typed.size == places.size
    for i, key in typed {
      place = places[i..i + 1]
      wanted = named_by(if layout.is_latin { Text(key) } else { place.lower_ascii() })
      expect (layout, key, pressed("Key{place}", key)) == (layout, key, wanted)
    }
  }
}

test "a vowel sign counts as a letter, as in Hindi" {
  expect pressed("KeyR", "\u{940}") == :restart and pressed("KeyG", "\u{941}") == :ghosts
}

test "a key that types no letter doesn't go by its place" {
  expect pressed("KeyR", each("", "Dead", "Process", "4", "٤", "€", "¶", "׳")) is none
}

test "Caps Lock and Shift do in Russian what they do in English" {
  shift = each(true, false)
  expect pressed("KeyR", "К", shift: shift) == pressed("KeyR", "R", shift: shift)
}
