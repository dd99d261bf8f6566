// A storm is a tower whose floors are dealt by its number.
import random { Rng }
import unicode
import ./floor { Floor }
import ./floors {
  belly, breeze, cabinet, chasm, crosswinds, dead_end, detour, funnel, gale, post, slalom,
  storm_kinds, throat, throne, vase,
}

pub const last_storm = 99_999_999

pub type StormNumber = Int where 1 <= it <= last_storm

// Reads a number that was typed, or that came in an address.
pub fn read_storm_number(text: Str) -> StormNumber? {
  StormNumber.of(try unicode.trim(text).bytes.parse_digits(10))
}

const jar_hint = "Burning drains the jar, and a snap spills it. Loop fireflies before it's empty."

// People share numbers and keep bests for them. So any change to these lists, or to how they're
// dealt, would swap their towers for others.
const calm_kinds: List<Floor> = [slalom, throne, throat, belly, chasm, detour, dead_end]
const rough_kinds: List<Floor> = [breeze, gale, crosswinds, post, cabinet, funnel]

pub fn storm_floors(number: StormNumber) -> List<Floor> {
  claim result.size == 15
  claim every i in 1..5 { is_calm(result[i]) }

  var rng = random.new(number)
  calm = shuffled(calm_kinds, edit rng)
  novel = shuffled(storm_kinds, edit rng)
  spare = shuffled(calm[4..] + rough_kinds + novel[3..], edit rng)
  last_five = shuffled(novel[..3] + spare[5..7], edit rng)
  var dealt: List<Floor> = [vase.hinted(jar_hint)]
  for at, kind in calm[..4] + spare[..5] + last_five {
    invariant dealt.size == at + 1
    invariant every i in 1..min(dealt.size, 5) { is_calm(dealt[i]) }

    dealt.push(if rng.below(2) == 0 { kind } else { kind.mirrored() })
  }

  dealt
}

spec fn is_calm(floor: Floor) -> Bool { floor.fans.is_empty() and floor.baffles.is_empty() }

fn shuffled(kinds: [Floor], edit rng: Rng) -> List<Floor> {
  claim is_permutation(result, kinds)

  var deck: List<Floor> = kinds
  rng.shuffle(edit deck)
  deck
}
