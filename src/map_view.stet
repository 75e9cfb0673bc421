// Draws the map. Each square is two cells wide, so that it looks square. The colors follow what
// she can see, and never the true heights.
import extra/tui { Color, Frame, Style }
import ./calendar
import ./camps { camp_letter, camps }
import ./expedition { Expedition }
import ./grid { Direction, Place, places }
import ./land { Ground, Land }
import ./weather { Sky }

pub const width = 2 * grid.columns

type Rgb = (u8, u8, u8)
data Tile { glyphs: Text, ink: Rgb, paper: Rgb }

// With 16 colors, a shade keeps little but its hue, and a dull one turns grey or black. The woods
// and the stones are dull enough for that, so that their marks stand out. map_view.tests tries each
// pair.
const grass: Rgb = (74, 104, 58)
const woods: Rgb = (42, 62, 43)
const stones: Rgb = (120, 114, 101)
const rock: Rgb = (72, 68, 72)
const snow: Rgb = (206, 214, 226)

const unexplored = Style { color: :rgb(68, 66, 64), background: :rgb(24, 24, 26) }

const route_style = Style { color: :rgb(255, 255, 255), background: :rgb(150, 70, 60) }

pub const surveyor_style = Style {
  color: :rgb(255, 255, 255),
  background: :rgb(200, 44, 36),
  bold: true,
}

pub const camp_style = Style {
  color: :rgb(30, 24, 16),
  background: :rgb(240, 226, 190),
  bold: true,
}

pub const pass_style = Style { color: :rgb(30, 24, 16), background: :rgb(250, 200, 70), bold: true }

pub const deadwood_style = Style {
  color: :rgb(255, 190, 110),
  background: :rgb(104, 62, 26),
  bold: true,
}

// `steps` is a route to mark, from where she stands.
pub fn draw(trip: Expedition, steps: [Direction] = []) -> Frame {
  var frame = Frame.new((width, grid.rows))
  light = if calendar.is_dark(trip.time) { 50 } else { daylight(trip.sky()) }
  for place in places {
    if trip.has_seen(place) {
      tile = tile_at(trip.land, place)
      style = Style { color: lit(tile.ink, light), background: lit(tile.paper, light) }
      put(edit frame, place, tile.glyphs, style)
    } else {
      put(edit frame, place, if (place.x + place.y) % 2 == 0 { "· " } else { "  " }, unexplored)
    }
  }

  draw_landmarks(edit frame, trip)
  draw_route(edit frame, trip.place, steps)
  put(edit frame, trip.place, "@", surveyor_style)
  frame
}

fn put(edit frame: Frame, place: Place, glyphs: Str, style: Style) {
  frame.put(2 * place.x, place.y, glyphs, style)
}

// What tells landmarks apart is in their second cell, so that it shows beside the surveyor.
fn draw_landmarks(edit frame: Frame, trip: Expedition) {
  for number, place in camps(trip) { put(edit frame, place, "Δ{camp_letter(number)}", camp_style) }
  for place in trip.land.deadwood {
    if not (trip.has_seen(place) and trip.has_deadwood(place)) { continue }
    put(edit frame, place, if camps(trip).has(place) { "≡" } else { "≡≡" }, deadwood_style)
  }

  put(edit frame, trip.land.station, "⌂S", camp_style)
  for number, place in trip.land.passes {
    if trip.has_seen(place) { put(edit frame, place, "×{number + 1}", pass_style) }
  }
}

fn draw_route(edit frame: Frame, start: Place, steps: [Direction]) {
  var place = start
  for direction in steps {
    place = place.toward(direction) else panic("a route stays on the map")
    put(edit frame, place, "•", route_style)
  }
}

// In percent.
table daylight(sky: Sky) -> Int {
  :clear    => 115
  :fair     => 105
  :overcast => 92
  :rain     => 80
  :storm    => 68
}

fn lit(color: Rgb, percent: Int) -> Color {
  :rgb(brighten(color.0, percent), brighten(color.1, percent), brighten(color.2, percent))
}

fn brighten(channel: u8, percent: Int) -> u8 { u8(min(Int(channel) * percent / 100, 255)) }

fn tile_at(land: Land, place: Place) -> Tile {
  // This varies the texture, with no pattern that the eye picks out.
  grain = (place.x * place.x * 7 + place.y * 13 + place.x * place.y * 5) % 11 % 4
  match land.ground(place) {
    :stream => Tile { glyphs: stream_glyphs(land, place), ink: (130, 200, 255), paper: grass }
    :meadow => Tile { glyphs: ["  ", ", ", "  ", " '"][grain], ink: (130, 164, 92), paper: grass }
    :forest => Tile { glyphs: ["♠♠", "♠ ", " ♠", "♠♠"][grain], ink: (92, 150, 84), paper: woods }
    :scree | :saddle => Tile {
      glyphs: [". ", " :", ".·", " ."][grain],
      ink: (188, 176, 150),
      paper: stones,
    }
    :crag if land.rows_from_crest(place) == 0 => Tile {
      glyphs: `/\`,
      ink: (92, 110, 144),
      paper: snow,
    }
    :crag => Tile { glyphs: `/\`, ink: (178, 174, 180), paper: rock }
  }
}

fn stream_glyphs(land: Land, place: Place) -> Text {
  north = flows(land, place, :north)
  east = flows(land, place, :east)
  south = flows(land, place, :south)
  west = flows(land, place, :west)
  "{junction(north, east, south, west)}{if east { "─" } else { " " }}"
}

// The river runs on past the sides of the map.
fn flows(land: Land, place: Place, direction: Direction) -> Bool {
  next = place.toward(direction) else return direction is :east | :west and place.y >= grid.rows - 3
  land.ground(next) is :stream
}

table junction(north: Bool, east: Bool, south: Bool, west: Bool) -> Str {
  _     | false | _     | false => "│"
  false | _     | false | _     => "─"
  true  | true  | false | false => "╰"
  true  | false | false | true  => "╯"
  false | true  | true  | false => "╭"
  false | false | true  | true  => "╮"
  true  | true  | true  | false => "├"
  true  | false | true  | true  => "┤"
  true  | true  | false | true  => "┴"
  false | true  | true  | true  => "┬"
  true  | true  | true  | true  => "┼"
}
