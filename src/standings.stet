// How the passes compare, by the notebook.
import ./expedition { Expedition }
import ./land { Pass }
import ./notebook { Estimate }

// A lead that clears a doubt wider than this is about as large as all the passes' differences
// together, so it's mostly weather, and about one such favorite in four isn't the lowest.
pub const widest_safe_doubt = 100

// What a difference between two passes shows. A `close` one is within its doubt, and a `shaky` one
// is outside a doubt that's too wide to trust.
pub type Standing = above | below | close | shaky

pub fn standing_of(lead: Estimate) -> Standing {
  if lead.metres.abs() <= lead.doubt { return :close }
  if lead.doubt > widest_safe_doubt { return :shaky }
  if lead.metres > 0 { :above } else { :below }
}

// Returns none until she has boiled on a pass. Of equals, it's the one to the west.
pub fn favorite(trip: Expedition) -> Pass? {
  notebook = trip.notebook()
  measured = Pass.all.filter_map(pass => {
    notebook.height(trip.land.place_of(pass)).map(height => (pass, height.metres))
  })

  measured.min_by(((_, metres)) => metres).map(((pass, _)) => pass)
}

// How far `pass` is above `base`, if she has boiled on both.
pub fn rise(trip: Expedition, base: Pass, pass: Pass) -> Estimate? {
  trip.notebook().rise(trip.land.place_of(base), trip.land.place_of(pass))
}

fn standing(trip: Expedition, choice: Pass, pass: Pass) -> Standing? {
  rise(trip, choice, pass).map(lead => standing_of(lead))
}

// The notebook puts `pass` above `choice` by more than the doubt, which is narrow enough to trust.
pub spec fn is_clearly_above(trip: Expedition, choice: Pass, pass: Pass) -> Bool {
  trip.notebook().rise(trip.land.passes[Int(choice)], trip.land.passes[Int(pass)]) is some(lead)
    and lead.doubt < lead.metres
    and lead.doubt <= 100
}

// The same rule, the other way.
pub spec fn is_clearly_below(trip: Expedition, choice: Pass, pass: Pass) -> Bool {
  trip.notebook().rise(trip.land.passes[Int(choice)], trip.land.passes[Int(pass)]) is some(lead)
    and lead.metres + lead.doubt < 0
    and lead.doubt <= 100
}

// The other passes that her readings haven't shown to be higher than this one.
pub fn rivals(trip: Expedition, choice: Pass) -> List<Pass> {
  claim every pass: Pass {
    result.has(pass) == (pass != choice and not is_clearly_above(trip, choice, pass))
  }

  Pass.all.filter(pass => pass != choice and standing(trip, choice, pass) != :above)
}

// Whether her readings have shown that this pass is the lowest.
pub fn is_clearly_lowest(trip: Expedition, choice: Pass) -> Bool {
  claim result == every pass: Pass { pass == choice or is_clearly_above(trip, choice, pass) }

  rivals(trip, choice).is_empty()
}

// Whether the weather alone could have made a lead that's larger than its doubt, either way.
pub fn has_shaky_lead(trip: Expedition, choice: Pass) -> Bool {
  Pass.all.any(pass => standing(trip, choice, pass) == :shaky)
}
