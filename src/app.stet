// The state of the interface, and what each key does to it.
import extra/tui { Key }
import ./expedition { Expedition }
import ./grid { Direction }
import ./narration { surroundings }

pub type App {
  pub readonly trip: Expedition,
  pub readonly message: Text,
  pub readonly has_quit: Bool = false,
}

pub fn App.new(seed: Int) -> App {
  trip = Expedition(seed)
  App { message: surroundings(trip), trip }
}

table direction_of(key: Key) -> Direction? {
  :up or :char('k')    => :north
  :right or :char('l') => :east
  :down or :char('j')  => :south
  :left or :char('h')  => :west
  else                 => none
}

pub fn App.press(edit self, key: Key) {
  @press_in_field(key) catch refusal { @message = refusal.message }
}

fn App.press_in_field(edit self, key: Key) {
  if direction_of(key) is some(direction) {
    @trip.walk(direction)
    @message = surroundings(@trip)
  }

  match key {
    :char('b') => {
      entry = @trip.boil()
      @message = narration.boiling(@trip, entry)
    }
    :char('g') => {
      @trip.gather()
      @message = "You tie up a bundle of dry wood. {surroundings(@trip)}"
    }
    :char('r') => {
      since = @trip.time
      @trip.rest()
      @message = "You rest for {narration.duration(@trip.time - since)}. {surroundings(@trip)}"
    }
    :char('q') => @has_quit = true
    else => {}
  }
}
