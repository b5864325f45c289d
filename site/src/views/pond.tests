import test_tabs { BrowserTab, css, wait }
import ../keeper { open_game }
import ../rules/genes { made_plain }
import ../rules/look { Shade }
import ../rules/summer { Summer, even_summer, ids, play_week, with_fish }
import ../scene/skin { shade_of }

with test_tabs

// The last week, with six fish left. Fry 4 is red, and the others are white.
fn one_red_fish() -> Summer {
  var summer = even_summer()
  for id in 0..6 {
    color = if id == 4 { Shade.red } else { Shade.white }
    summer = with_fish(summer, id, fish => fish.genes = made_plain(fish.genes, color))
  }

  for _ in 1..10 { play_week(edit summer, ids(6, 40)) }
  summer
}

fn find_red(tab: BrowserTab) -> (F64, F64) {
  for y in 60..400 by 20 {
    for x in 60..820 by 24 {
      color = tab.color_at(css(".pond"), F64(x), F64(y))
      if color.r > 190 and shade_of(color.r, color.g, color.b) == :red { return (F64(x), F64(y)) }
    }
  }

  panic("no red fish is drawn")
}

test "pointing at the one red fish finds its card, and a click lifts it into the bowl" {
  set_time_limit(120s)
  tab = open_game(one_red_fish())
  wait(1s)
  (x, y) = find_red(tab)
  tab.point_at(css(".pond"), x, y)
  expect tab.texts(css(".noticed .name")) == ["Fry 4"]
  tab.pointer_down()
  tab.pointer_up()
  expect tab.texts(css("dialog h2")) == ["Fry 4"]
}

test "a click on the bank spends no look" {
  tab = open_game(even_summer())
  tab.point_at(css(".pond"), 12.0, 12.0)
  tab.pointer_down()
  tab.pointer_up()
  expect tab.is_visible("6 looks in the bowl left")
}
