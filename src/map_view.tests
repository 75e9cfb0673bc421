test "the map shows nothing of the ground that she hasn't seen" (seed: Int) {
  trip = Expedition(seed)
  screen = draw(trip).text()
  rows = screen.lines().map(line => line.pad_end(width).char_list())
  for place in places.filter(place => not trip.has_seen(place)) {
    expect rows[place.y][2 * place.x] is '·' | ' ' and rows[place.y][2 * place.x + 1] == ' '
  }
}
