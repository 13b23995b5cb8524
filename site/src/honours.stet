// The bees that a win earns, of which the browser keeps the best for each land.
import json { Json }
import storage
import ./atlas { Land }
import ./portrait { Bee }

const most_bees = 3

data Honours { bees_by_land: Map<Text, Int> = Map() }
Honours is Json

live saved = storage.slot("honours", Honours {})

// Matching the astrologer earns every bee, each further abdication costs one, and any win earns
// one.
pub fn bees_for(abdications: Int, par: Int) -> Int {
  (most_bees - (abdications - par)).clamp(1, most_bees)
}

expect [2, 3, 4, 5, 6].map(abdications => bees_for(abdications, 3)) == [3, 3, 2, 1, 1]

pub fn best(land: Land) -> Int { @saved.value.bees_by_land.get(land.name) else 0 }

pub fn award(land: Land, bees: Int) {
  @saved.change(it => it.bees_by_land[land.name] = max(bees, it.bees_by_land.get(land.name) else 0))
}

pub view Bees(count: Int) {
  <svg class="bees" viewBox="-6 -7 36 11" role="img" aria-label="{count} of {most_bees} bees">
    for bee in 0..most_bees {
      <g class.unearned={bee >= count} transform="translate({12 * bee} 0)"><Bee/></g>
    }
  </svg>
}
