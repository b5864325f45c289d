import test_tabs { css, role }
import ../rules/specimens { model_pattern }
import ../rules/summer { Summer }
import ../testing/keeper { open_game, open_village }
import ../testing/samples { even_summer, scored_summer, village_of, with_fish, with_wishes }

with test_tabs

// The six are Red caps, with 300 points for that and 60 for size. Five share the rest, for tails.
fn scoring(points: Int) -> Summer {
  var summer = scored_summer(0)
  for id in 0..6 {
    summer = with_fish(summer, id, fish => {
      fish.genes.pattern = model_pattern(:red_cap)
      if id < 5 { fish.genes.tail = 50 + 3 * (points - 360) / 5 }
    })
  }

  summer
}

test "the record has each finished summer, and marks the earlier of two best totals" {
  set_time_limit(120s)
  var summers: List<Summer> = [
    with_wishes(scoring(430), [:akane, :pia]),
    with_wishes(scoring(445), [:bram], year: 2),
  ]
  if each(false, true) { summers.push(even_summer()) }
  tab = open_village(village_of(summers))
  tab.resize(320, 740)
  tab.press_in("Record", "enter")
  expect tab.texts(css(".record tbody tr")) == ["1 430 2 Best 460", "2 445 1 460"]
  expect not tab.overflows_horizontally(css(".record :has(> table)"))
  tab.press("escape")
  expect tab.count(role(:dialog)) == 0 and tab.is_focused("Record")
}

test "wishes can make a later summer the best" {
  set_time_limit(120s)
  tab = open_village(village_of([scoring(430), with_wishes(scoring(420), [:bram], year: 2)]))
  tab.click("Record")
  expect tab.texts(css(".record tbody tr")) == ["1 430 0 430", "2 420 1 Best 435"]
}

test "pressing Total sorts up, then down, then by summer again, and the best stays the best" {
  set_time_limit(120s)
  tab = open_village(village_of([
    with_wishes(scored_summer(0), [:pia]),
    with_wishes(scored_summer(0), [:pia, :bram], year: 2),
    scored_summer(0),
  ]))
  tab.click("Record")
  rows: List<Text> = ["1 90 1 105", "2 90 2 Best 120", "3 90 0 90"]
  expect tab.texts(css(".record tbody tr")) == rows
  for years in [[3, 1, 2], [2, 1, 3], [1, 2, 3]] {
    tab.click("Total")
    expect tab.texts(css(".record tbody tr")) == years.map(year => rows[year - 1])
  }
}

test "the record is empty in the first summer" {
  set_time_limit(120s)
  tab = open_game(even_summer())
  tab.click("Record")
  expect tab.is_visible("No summer has ended yet.")
}
