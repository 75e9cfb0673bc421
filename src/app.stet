// The state of the interface, and what each key does to it.
import extra/tui { Key }
import ./expedition { Expedition }
import ./grid { Direction }
import ./key_rules
import ./land { Pass }
import ./narration { surroundings }
import ./plan { Obstacle, Plan, Stop }
import ./routes
import ./standings
import ./travel

// A page with a list holds what's selected, and the plan page also holds why the last stop wasn't
// added. Once she has staked, `field` shows the verdict.
pub type Page =
  | field
  | notebook(Size)
  | travel(Size)
  | plan(Pass, Obstacle?)
  | stake(Pass)
  | help
  | quitting

pub type App {
  pub readonly trip: Expedition,
  pub readonly plan: Plan = Plan(),
  pub readonly page: Page = :help,
  pub readonly message: Text,
  pub readonly has_quit: Bool = false,
}
  // A survey is only replaced after its verdict.
  claim every pub method {
    if old @trip.staked is none { @trip.continues(old @trip) }
  }

pub fn App.new(seed: Int) -> App {
  claim result.trip.is_start_of(seed) and result.plan.stops.is_empty()
  claim never uses Expedition.boil
  claim never uses Expedition.stake
  claim every Expedition.sky(trip) returned _ { trip.time <= result.trip.time }

  trip = Expedition(seed)
  App { message: surroundings(trip), trip }
}

table direction_of(key: Key) -> Direction? {
  :up or :char('k')    => :north
  :right or :char('l') => :east
  :down or :char('j')  => :south
  :left or :char('h')  => :west
  else                 => none
}

// The passes are numbered from 1, from west to east.
fn pass_of(key: Key) -> Pass? {
  :char(digit) = key else return none
  Pass.all.get(Int(digit) - Int('1'))
}

pub fn App.press(edit self, key: Key) {
  spec first_leg = (old @plan).schedule(old @trip).legs.first()
  claim key_rules.verdict_is_final(old self, key, self)
  claim key_rules.enter_makes_first_stop(old self, key, self, first_leg)
  claim key_rules.only_b_boils(old self, key, self)
  claim key_rules.only_gathering_adds_fuel(old self, key, self)
  claim key_rules.only_enter_stakes(old self, key, self)
  claim key_rules.planning_is_free(old self, key, self)
  claim key_rules.plan_spares_last_night(old self, self)
  claim key_rules.only_steps_are_taken_back(old self, key, self)

  // Esc closes any page, and does nothing else.
  claim if key is :escape { identical(self, App { ..old self, page: :field }) }

  // No key finds anything out from a copy of the survey.
  claim Expedition.boil.calls.size <= 1
  claim before Expedition.boil(trip) {
    (key is :char('b') and identical(trip, old @trip)) or key_rules.follows_plan(old self, key)
  }

  claim every Expedition.boil(_) returned entry { @trip.readings == old @trip.readings + [entry] }
  claim before Expedition.new(_) { old @trip.staked is not none }
  claim never uses Expedition.verdict

  // Any sky that's looked at is that of a time that has come once the key has been pressed.
  claim every Expedition.sky(trip) returned _ { trip.time <= @trip.time }

  match @page {
    :field if @trip.staked is not none => @press_in_verdict(key)
    :field => @press_in_field(key) catch reason { @message = narration.refusal(@trip, reason) }
    :notebook(_) if key is :escape | :enter | :char('n' | 'q') => @page = :field
    :notebook(selected) => @page = :notebook(moved(selected, key, @trip.readings.size))
    :travel(selected) => @press_in_travel(key, selected)
    :plan(choice, _) => @press_in_plan(key, choice)
    :stake(choice) => @press_in_stake(key, choice)
    :quitting if key is :char('y') => @has_quit = true
    :help | :quitting => @page = :field
  }
}

fn App.press_in_stake(edit self, key: Key, choice: Pass) {
  match key {
    :escape | :char('s' | 'q') => @page = :field
    :enter => {
      @page = :field
      @trip.stake(choice) catch _ { panic("this page only opens before she has staked") }
    }
    else => @page = :stake(pass_of(key) else Pass.all[moved(Int(choice), key, Pass.all.size)])
  }
}

fn App.press_in_plan(edit self, key: Key, choice: Pass) {
  match key {
    :escape | :char('p' | 'q') => @page = :field
    :enter => @make_first_stop() catch _ { panic("a stop that has a leg can be made") }
    else => {
      refusal = @change_plan(key)
      @page = :plan(beside(choice, key), refusal)
    }
  }
}

// Returns the reason if a stop isn't added.
fn App.change_plan(edit self, key: Key) -> Obstacle? {
  // Whichever key adds a stop, a full plan is the first reason, and an impossible stop the second.
  claim if key is :char('0'..='5' | 'A'..='Z' | 'b' | 'g' | 'r') {
    if old @plan.stops.size == 8 {
      result is some(:plan_full)
    } else if (old @plan).schedule(@trip).obstacle is not none {
      result is some(:blocked)
    }
  }

  match key {
    :backspace => @plan.remove_last()
    :char('x') => @plan = Plan()
    else => @plan.add(@trip, try stop_for(key)) catch obstacle { return obstacle }
  }

  none
}

// Does nothing if there's no stop, or if the first has become impossible.
fn App.make_first_stop(edit self) {
  claim if succeeds { @trip.has_no_step_since(old @trip) }

  schedule = @plan.schedule(@trip)
  leg = schedule.legs.first() else return
  @plan.remove_first()
  @page = :field
  plan.approach(edit @trip, leg)
  match leg.stop {
    :boil_at(_) | :boil => @boil()
    :gather => @gather()
    :rest => @rest()
  }
}

// The stop that this key adds to a plan, if any.
fn stop_for(key: Key) -> Stop? {
  match key {
    :char('0') => :boil_at(:station)
    :char(letter) if letter is 'A'..='Z' => :boil_at(:camp(letter))
    :char('b') => :boil
    :char('g') => :gather
    :char('r') => :rest
    else => :boil_at(:pass(try pass_of(key)))
  }
}

// The choice among the passes, from west to east, after this key.
fn beside(choice: Pass, key: Key) -> Pass {
  way = direction_of(key) else return choice
  Pass.all.get(Int(choice) + way.dx) else choice
}

fn App.open_plan(edit self) {
  @trip.need_time()
  @page = :plan(first_choice(@trip), none)
}

// The pass that the stake page and the plan page open on.
fn first_choice(trip: Expedition) -> Pass { standings.favorite(trip) else :raven }

fn App.press_in_verdict(edit self, key: Key) {
  match key {
    :char('n') => @open_notebook()
    :char('a') => self = App { ..App(@trip.seed +% 1), page: :field }
    :char('q') => @has_quit = true
    else => {}
  }
}

fn App.open_notebook(edit self) { @page = :notebook(max(@trip.readings.size - 1, 0)) }

fn App.press_in_travel(edit self, key: Key, selected: Size) {
  goals = travel.destinations(@trip)
  match key {
    :escape | :char('t' | 'q') => @page = :field
    :enter => {
      @page = :field
      has_arrived = routes.follow(edit @trip, goals[selected].route)
      @message = surroundings(@trip)
      if not has_arrived { @message = "You stop short. {@message}" }
    }
    else => @page = :travel(moved(selected, key, goals.size))
  }
}

fn App.open_travel(edit self) {
  @trip.need_daylight()
  if travel.destinations(@trip).is_empty() {
    @message = "You know the way to nowhere else yet. Walk with the arrow keys."
  } else {
    @page = :travel(0)
  }
}

// The selection in a list of `count`, after this key.
fn moved(selected: Size, key: Key, count: Size) -> Size {
  match direction_of(key) {
    some(:north) if selected > 0 => selected - 1
    some(:south) if selected + 1 < count => selected + 1
    else => selected
  }
}

fn App.press_in_field(edit self, key: Key) {
  match key {
    :char('u') => @take_back()
    :char('b') => @boil()
    :char('g') => @gather()
    :char('r') => @rest()
    :char('t') => @open_travel()
    :char('n') => @open_notebook()
    :char('p') => @open_plan()
    :char('s') => @page = :stake(first_choice(@trip))
    :char('?') => @page = :help
    :char('q') => @page = :quitting
    else => if direction_of(key) is some(direction) { @step(direction) }
  }
}

fn App.step(edit self, direction: Direction) {
  @trip.step_undoably(direction)
  @message = surroundings(@trip)
}

fn App.take_back(edit self) {
  @trip.take_back()
  @message = "You have taken a step back. {surroundings(@trip)}"
}

fn App.boil(edit self) {
  entry = @trip.boil()
  @message = narration.boiling(@trip, entry)
}

fn App.gather(edit self) {
  @trip.gather()
  @message = "You tie up a bundle of dry wood. {surroundings(@trip)}"
}

fn App.rest(edit self) {
  since = @trip.time
  @trip.rest()
  @message = "You rest for {narration.duration(@trip.time - since)}. {surroundings(@trip)}"
}
