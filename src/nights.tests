// Checks what she's told at night, and once the survey has ended.
import ./field_page { message_row }
import ./view { screen_after }

const warning = "Sleeping (r) now ends the survey."

// The map's message, without its line breaks.
fn message(screen: Str) -> Text {
  screen.lines()[message_row..23].join(" ").words().map(word => Text(word)).join(" ")
}

test "a key that's refused on the last night leaves the warning" {
  held = "r".repeat(73) + "l".repeat(7)
  screen = screen_after(held + each("", "t", "g"))
  expect screen.contains("Day 5 of 5, 20:05") and screen.contains("4/5")
  expect message(screen) == "It's too dark for that. You can still boil (b). {warning}"
  expect message(screen_after(held + "u"))
    == "You can't take that step back. The hour has turned, and you've seen its sky. {warning}"

  morning = screen_after(held + "ur")
  expect morning.contains("Coach day, 06:00") and not message(morning).contains("Sleeping")
}
