// The commission, which opens the game and explains it.
import extra/tui { Frame, Style }
import ./calendar
import ./narration { degrees }
import ./page { accent, faint, plain }
import ./thermometer { stated_error }

const skyline = [
  `            /\                  /\      /\                 ~ ~   .---.`,
  `      /\   /  \    /\     /\   /  \    /  \  /\             \\ _|_o_|_`,
  `   /\/  \_/    \  /  \___/  \_/    \__/    \/  \/\           \(       )`,
  `__/             \/                                \______     (_______)`,
]

const commands = [
  ("Arrows", "walk (or h j k l)"),
  ("t", "travel to a place that you know"),
  ("b", "boil, for one bundle of fuel"),
  ("n", "read the notebook"),
  ("g", "gather deadwood"),
  ("s", "compare the passes, and stake"),
  ("r", "rest an hour, or sleep at night"),
  ("q", "quit"),
]

// These each need a whole row.
const long_commands = [
  ("p", "plan your next boilings, and see the doubts that they would leave"),
  ("u", "take back a step, or up to three, until the hour turns"),
]

pub fn draw() -> Frame {
  var frame = page.new("Heights from a Kettle", "Your commission")
  for at, line in skyline { frame.put(4, 1 + at, line, Style { color: :cyan }) }

  paragraphs = [
    "Madam: the new road must cross the ridge by the lowest of its five passes. You have {calendar.days} days, a kettle, and a thermometer true to ±{degrees(stated_error)} °C.",
    "Water boils 1 °C cooler for every 300 m that you climb. But it also boils cooler when foul weather lowers the pressure, and a day's change in the weather can pass for 100 m. The passes are closer than that.",
    "Wherever you boil becomes a camp. Boil there again, and any change is the weather's. From those returns your notebook works out the drift, and corrects the readings around them. Fuel is scarce, and none grows on the heights.",
  ]

  var row = 6
  for text in paragraphs { row = page.paragraph(edit frame, row, text) + 1 }
  for at, (key, action) in commands {
    (column, width) = if at % 2 == 0 { (1, 6) } else { (42, 1) }
    draw_command(edit frame, column, row + at / 2, key.pad_start(width), action)
  }

  for at, (key, action) in long_commands {
    draw_command(edit frame, 1, row + commands.size / 2 + at, key.pad_start(6), action)
  }

  frame.put(1, page.rows - 1, "Press any key. ? brings this letter back.", faint)
  frame
}

fn draw_command(edit frame: Frame, column: Int, row: Int, key: Str, action: Str) {
  frame.put(column, row, key, accent)
  frame.append("  {action}", plain)
}
