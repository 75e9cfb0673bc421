// How tests type keys and read the screen. Use these, and add any other that two files need here.
//
// To start from a survey that no keys would quickly reach, pass one to `playing`, in app.tests.
// surveyors.tests plays whole surveys, and expedition.tests has the helpers that alter one.
import extra/term_ui as ui
import extra/tui { Frame, Key }
import ./app { App }
import ./field_page { message_row, sidebar }
import ./view

pub const escape = "\x1b"
pub const backspace = "\x7f"

// In range 1000, this boils once on each pass. It leaves her on Raven Col at 20:40 on day 2, with 2
// bundles.
pub const tour =
  "lllkkkkkkkkkbjjjjhhhhhkkkkbkkjjjjjjjjjlghhhhhhkrkkkkkkbkkkkhhhhhhjjjjbjjjhgjjjjlghhhhhkkkkkkkkb"

// What a generated game is made of.
pub table Move | keys: Str {
  north        | "kkkk"
  east         | "lll"
  south        | "jj"
  west         | "hhh"
  slip         | "ku"
  take_back    | "uu"
  boil         | "b"
  gather       | "g"
  rest         | "r"
  idle         | "rrrrrrrrrrrrrrr"
  fetch_wood   | "t\rg"
  revisit      | "tjj\rb"
  browse       | "nkkjn"
  plan_ahead   | "pgbr0A1l\x7fp"
  follow_plan  | "pb\r"
  waver        | "s2js"
  read_help    | "? "
  stake        | "sj\rnn"
  next_range   | "a"
}

// Types these keys on a terminal of this size, and returns the screen with its colors.
pub fn render(edit game: App, keys: Str, size: (Int, Int) = (80, 24)) -> Frame {
  var session = ui.Session.new(size)
  session.send_keys(keys)
  session.render((edit provider) => with ui.View = edit provider { view.show(edit game) })
}

// The same, for the text alone. Most tests want this one.
pub fn send(edit game: App, keys: Str) -> Text { render(edit game, keys).text() }

// A new game in this range, once Space has closed the commission and these keys have been typed.
pub fn game_after(seed: Int, keys: Str) -> App {
  var game = App(seed)
  _ = send(edit game, " {keys}")
  game
}

// What that game shows.
pub fn screen_after(seed: Int, keys: Str) -> Text {
  var game = App(seed)
  send(edit game, " {keys}")
}

// Presses each key with no terminal, and draws nothing. That's quicker, for tests of long games.
pub fn play(edit game: App, keys: Str) {
  for char in keys.chars { game.press(key_for(char)) }
}

// The same, but it shows `watch` the game before each key, the key, and the game after it.
pub fn play_watching(edit game: App, keys: Str, watch: fn(App, Key, App)) {
  for char in keys.chars {
    before = copy game
    game.press(key_for(char))
    watch(before, key_for(char), game)
  }
}

table key_for(char: Char) -> Key {
  '\r'   => :enter
  '\x1b' => :escape
  '\x7f' => :backspace
  else   => :char(char)
}

// Turns each run of spaces and line breaks into one space.
pub fn words_of(text: Str) -> Text { text.words().map(word => Text(word)).join(" ") }

pub fn map_message(screen: Str) -> Text { words_of(screen.lines()[message_row..23].join(" ")) }

pub fn beside_map(screen: Str, row: Int) -> Text {
  screen.lines()[row].char_list()[sidebar..].map(char => "{char}").join("")
}

// The plan page's row for each stop.
pub fn plan_rows(screen: Str) -> List<Text> {
  screen.lines()[7..15].map(line => words_of(line)).filter(line => not line.is_empty())
}

// Why the plan page didn't add a stop, or "".
pub fn plan_message(screen: Str) -> Text { screen.lines()[19].trim() }
