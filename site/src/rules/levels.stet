// The five towers.
import ./floor { Floor }
import ./floors {
  belly, breeze, cabinet, chasm, crosswinds, dead_end, detour, funnel, gale, post, slalom, throat,
  throne, vase,
}

pub table Level | numeral: Str | title: Str            | subject: Str {
  cellar        | "I"          | "The Cellar Coil"     | "Loops and shortcuts"
  stair         | "II"         | "The Forked Stair"    | "Branching wires"
  loft          | "III"        | "The Bellows Loft"    | "Fans"
  gallery       | "IV"         | "The Glass Gallery"   | "Baffles"
  spire         | "V"          | "The Lightning Spire" | "Everything at once"
}

pub fn Level.next(self) -> Level? { Level.all.get(Int(self) + 1) }

pub fn Level.floors(self) -> List<Floor> {
  match self {
    :cellar => [
      vase.hinted("Blow right as the fireflies come near, and loop the arc round them."),
      slalom.mirrored()
        .hinted("An arc that grows spikes is about to snap. Let go, and it shortens."),
      throat.mirrored()
        .hinted("The arc jumps if a green glimmer lasts. Letting go can put the glimmer out."),
      throne.mirrored()
        .hinted("A queen has to be held for longer, so start your loop well below her."),
    ]
    :stair => [
      detour.hinted(
        "At a fork, a foot goes the way that the arc leans. Lean right for the fireflies."
      ),
      chasm.mirrored()
        .hinted("The wires ahead are too far apart. Lean left to take the inner branch."),
      dead_end.mirrored().hinted("A foot that runs out of wire has to jump back to its trunk."),
      belly.hinted("Wide wires leave little length to spare."),
    ]
    :loft => [
      breeze.hinted("A fan blows the arc for you. Add just a puff."),
      gale.hinted("Two fans will tear it apart. Blow against them!"),
      crosswinds,
      chasm.mirrored(),
      gale.mirrored(),
    ]
    :gallery => [
      cabinet.hinted("The arc can't pass through glass. Slip a loop between the shelves."),
      post.mirrored()
        .hinted("When glass snags the arc, blow it sideways until a shortcut frees it."),
      funnel,
      cabinet.mirrored(),
      post,
    ]
    :spire => [
      slalom,
      dead_end,
      gale.mirrored(),
      post.mirrored(),
      chasm,
      funnel.mirrored(),
      throat,
      belly.mirrored(),
    ]
  }
}
