// A page test can read colors only from a canvas, so this reads the style sheet.
const sheet: [u8] = embed "../style.css"

// Its rules reach Stet's own notices too, which are light and have dark text.
test "a rule that paints a background says what color the text on it is" {
  for rule in sheet.utf8_lossy().split('}') {
    // A hover only tints a background that another rule has painted.
    if rule.contains(" background:") and not rule.contains(":hover") and not rule.contains("::") {
      expect (rule, rule.contains(" color:")) == (rule, true)
    }
  }
}
