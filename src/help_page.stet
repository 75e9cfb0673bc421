// The commission, which opens the game and explains it.
import extra/tui { Frame, Style }
import ./calendar
import ./narration { degrees }
import ./page { accent, faint, plain }
import ./thermometer { stated_error }

const skyline = [
  `            /\                  /\      /\                 ~ ~   .---.`,
  `      /\   /  \    /\     /\   /  \    /  \  /\             \\ _|_o_|_`,
  `   /\/  \_/    \  /  \___/  \_/    \__/    \/  \/\           \(       )`,
  `__/             \/                                \______     (_______)`,
]

// The commands are in two columns. Those on the left may run across the page once they're below the
// last on the right.
const left_commands = [
  ("Arrows", "walk (or h j k l)"),
  ("b", "boil, for one bundle of fuel"),
  ("g", "gather deadwood"),
  ("r", "rest an hour, or sleep at night"),
  ("p", "plan your next boilings, and see the doubts that they would leave"),
  ("u", "take back a step, or up to three, until the hour turns"),
]

const right_commands = [
  ("t", "travel to a place that you know"),
  ("n", "read the notebook"),
  ("s", "compare the passes, and stake"),
  ("q", "quit"),
]

const left_column = 1
const right_column = 42

pub fn draw() -> Frame {
  var frame = page.new("Heights from a Kettle", "Your commission")
  for at, line in skyline { frame.put(4, 1 + at, line, Style { color: :cyan }) }

  paragraphs = [
    "Madam: the new road must cross the ridge by the lowest of its five passes. You have {calendar.days} days, a kettle, and a thermometer true to ±{degrees(stated_error)} °C.",
    "Water boils 1 °C cooler for every 300 m that you climb. But it also boils cooler when foul weather lowers the pressure, and a day's change in the weather can pass for 100 m. The passes are closer than that.",
    "Wherever you boil becomes a camp. Boil there again, and any change is the weather's. From those returns your notebook works out the drift, and corrects the readings around them. Fuel is scarce, and none grows on the heights.",
  ]

  var row = 6
  for text in paragraphs { row = page.paragraph(edit frame, row, text) + 1 }
  draw_commands(edit frame, left_column, row, left_commands)
  draw_commands(edit frame, right_column, row, right_commands)
  frame.put(1, page.rows - 1, "Press any key. ? brings this letter back.", faint)
  frame
}

// The keys are right-aligned with the widest, so that what they do lines up.
fn draw_commands(edit frame: Frame, column: Int, top: Int, commands: [(Str, Str)]) {
  width = commands.map(((key, _)) => key.size).max() else 0
  for at, (key, action) in commands {
    frame.put(column, top + at, key.pad_start(width), accent)
    frame.append("  {action}", plain)
  }
}
