// The tank that a try, or a child's own trick, begins with.
import ./judge
import ./layout { Layout }
import ./plane { Point }
import ./tank { Tank }
import ./toy { Toy }

pub type Flaw = no_wish | already_granted

pub table reason_for(flaw: Flaw) -> Str {
  :no_wish         => "No bulb has a wish yet. Pick a bulb, and give it a sun or a moon."
  :already_granted => "Too easy! A tickle would already grant every wish. Move something first."
}

// Its ties hold, and some bulb has a wish that a tickle alone doesn't grant.
pub type Start { pub readonly layout: Layout }
  claim not @layout.is_draft
  claim has_wish(@layout) and not is_granted_by_a_tickle(@layout)

// Everything lies as in the draft. A saved tank has no speeds, so a start has none either.
pub fn Start.of(draft: Layout) -> Start {
  // A start that has a wish to work for is never refused.
  spec as_played = Layout { ..draft, toys: draft.toys.map(stilled), is_draft: false }
  claim succeeds == (has_wish(as_played) and not is_granted_by_a_tickle(as_played))
  claim if succeeds {
    identical(result.layout.eel, draft.eel)
      and result.layout.is_eel_tied == draft.is_eel_tied
      and identical(result.layout.toys, draft.toys.map(stilled))
  }

  layout = Layout { ..draft, toys: draft.toys.map(stilled), is_draft: false }
  if not has_wish(layout) { fail Flaw.no_wish }
  if is_granted_by_a_tickle(layout) { fail Flaw.already_granted }
  Start { layout }
}

fn stilled(toy: Toy) -> Toy { Toy { ..toy, velocity: Point {}, spin: 0.0 } }

fn has_wish(layout: Layout) -> Bool { layout.toys.any(toy => toy.wish is not none) }

fn is_granted_by_a_tickle(layout: Layout) -> Bool {
  tank = Tank.imagined(layout)
  layout.toys.all(toy => toy.wish is none or judge.is_happy(tank, toy))
}

// What the bulbs want, for the trick's card.
pub fn Start.task(self) -> Text {
  suns = @layout.toys.count(toy => toy.wish == :bright)
  moons = @layout.toys.count(toy => toy.wish == :dark)
  shining = "{suns.with_noun("bulb wants", "bulbs want")} to shine."
  sleeping = "{moons.with_noun("bulb wants", "bulbs want")} to stay dark."
  if moons == 0 { shining } else if suns == 0 { sleeping } else { "{shining} {sleeping}" }
}
