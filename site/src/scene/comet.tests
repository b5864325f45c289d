import random
import test_tabs { css }
import ../rules/genes { Genes }
import ../rules/look { patch_count }
import ../rules/pattern { Blotch, Pattern }
import ../rules/summer { Summer }
import ../testing/keeper { open_game, shade_on }
import ../testing/samples { even_summer, play_week, with_fish }

// A pixel of a portrait, and the patch that it should show.
data Spot { x: Int, y: Int, row: Int, column: Int }

// The spots were measured on a fish with this tail. Its nose is to the left, and column 0 is on
// top.
const measured_tail = 66

const side_fins = [
  Spot { x: 102, y: 24, row: 7, column: 0 },
  Spot { x: 108, y: 93, row: 7, column: 9 },
  Spot { x: 142, y: 41, row: 15, column: 0 },
  Spot { x: 139, y: 85, row: 15, column: 9 },
]

const tail_fin = List.filled_by(10, column => {
  Spot { x: 204, y: [61, 65, 69, 73, 77, 81, 84, 89, 93, 98][column], row: 29, column }
})

const body = [
  Spot { x: 74, y: 52, row: 6, column: 2 },
  Spot { x: 75, y: 72, row: 6, column: 7 },
  Spot { x: 124, y: 55, row: 16, column: 2 },
  Spot { x: 122, y: 72, row: 16, column: 7 },
]

// Forty blotchy fish, sketched six a week from the third week on, when each had the measured tail.
fn full_notebook() -> Summer {
  var summer = even_summer(), rng = random.new(1)
  for id in 0..40 {
    week = 3 + id / 6
    while summer.week < week { play_week(edit summer, []) }
    blotches = [24, 52, 100, 100].map(along => Blotch {
      along: i8(along + rng.between(-12, 12)),
      across: i8(rng.between(-14, 14)),
      radius: i8(rng.between(6, 14)),
    })

    genes = Genes {
      pattern: Pattern { blotches, spread: 0, seed: u16(id) },
      pigment_seed: u16(id),
      pace: 110,
      tail: (20 * measured_tail).ceil_div(week + 9),
      vigor: 10,
    }

    summer = with_fish(summer, id, fish => fish.genes = genes)
    summer.inspect(id)
  }

  summer
}

fn sketches(summer: Summer) -> List<Look> {
  summer.brood.filter_map(fish => fish.remembered_look())
}

test "each fin, each stripe of the tail and each flank is drawn in its own patch's shade"
    with test_tabs {
  set_time_limit(180s)
  summer = full_notebook()
  tab = open_game(summer)
  for id, look in sketches(summer) {
    canvas = css(".roster li:nth-child({id + 1}) canvas")
    spots = side_fins + tail_fin + body
    drawn = spots.map(spot => {
      shade_on(tab, canvas, (F64(spot.x) + 0.5) / 320.0, (F64(spot.y) + 0.5) / 128.0)
    })

    expect drawn == spots.map(spot => some(look.shade_at(spot.row, spot.column)))
  }
}

test "those sketches would show up a fin that was painted from any other patch" {
  looks = sketches(full_notebook())
  expect looks.size == 40 and looks.all(look => look.tail == measured_tail)
  for spot in side_fins + tail_fin {
    own = spot.row * columns + spot.column
    expect Shade.all.all(shade => looks.any(look => look.skin[own] == shade))
    for other in 0..patch_count {
      expect other == own or looks.any(look => look.skin[other] != look.skin[own])
    }
  }
}
