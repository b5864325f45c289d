import test_tabs { css, role }
import ../rules/look { Shade }
import ../rules/specimens { model_pattern }
import ../rules/summer { Summer }
import ../testing/keeper { open_game, open_page, pass_week, shade_on }
import ../testing/samples { even_summer, made_plain, nearly_clear, play_week, with_fish }
import ./portrait { describe }

with test_tabs

// Fry 7 will be all one color, and will have cleared by the seventh week.
fn with_plain_fish(color: Shade) -> Summer {
  with_fish(even_summer(), 7, fish => {
    fish.genes = made_plain(fish.genes, color)
    fish.genes.pace = 145
    fish.genes.tail = 100
  })
}

test "the bowl shows a fish as it is, and the notebook shows it as it was" {
  set_time_limit(120s)
  color = each(Shade.red, Shade.white)
  var summer = with_plain_fish(color)
  summer.inspect(7)
  for _ in 1..7 { play_week(edit summer, []) }
  tab = open_game(summer)
  expect shade_on(tab, css(".roster .portrait"), 0.36, 0.5) == :bronze
  expect tab.texts(css(".sketched")) == ["wk 1"]

  tab.click("Fry 7")

  // Among forty, it has grown by 10, 10, 6, 4, 4 and 3 mm.
  expect tab.texts(css(".coloring, .measurements dd"))
    == ["100% {color.name}", "87 mm", "80% of the body"]
  expect shade_on(tab, css(".bowl"), 0.41, 0.45) == color
  expect tab.has_text(role(:dialog), "The last of the bronze has gone.")
  tab.click("Put it back")
  expect shade_on(tab, css(".roster .portrait"), 0.3, 0.5) == color
  expect tab.texts(css(".sketched")) == ["wk 7"]
}

test "the bowl gives away no color that's still hidden" {
  set_time_limit(120s)
  tab = open_game(with_fish(with_plain_fish(:red), 7, fish => fish.genes.pace = 100))
  tab.click("Fry 7")
  expect tab.texts(css(".coloring, .measurements dd"))
    == ["100% bronze", "50 mm", "50% of the body"]
  expect shade_on(tab, css(".bowl"), 0.41, 0.45) == :bronze
  expect tab.is_visible("Not a scale has turned yet. There's only its size and its tail to go by.")
}

test "the bowl says so when both colors show through the bronze" {
  set_time_limit(120s)
  var summer =
    with_fish(with_plain_fish(:red), 7, fish => fish.genes.pattern = model_pattern(:two_step))
  for _ in 1..4 { play_week(edit summer, []) }
  expect Shade.all.all(shade => summer.brood[7].look(4).count(shade) > 0)
  tab = open_game(summer)
  tab.click("Fry 7")
  expect tab.is_visible("Both colors are showing, and whatever shows is there for good.")
}

test "a seventh fish is refused, but one that has been seen can be seen again" {
  set_time_limit(120s)
  tab = open_game(even_summer())
  for id in 0..6 {
    tab.click("Fry {id}")
    tab.press("escape")
  }

  expect tab.is_visible("0 looks in the bowl left")
  tab.click("Fry 6")
  expect tab.is_visible("That's all the netting they can stand this week.")
  expect tab.count(css(".bowl")) == 0
  tab.click("Fry 2")
  tab.click("Keep it")
  tab.click("Fry 3")
  tab.click("Offer it")
  expect tab.texts(css(".plan-keep .name")) == ["Fry 2"]
  pass_week(tab)
  expect tab.is_visible("6 looks in the bowl left") and tab.is_visible("Old Bram took Fry 3.")
}

test "the bowl empties when another tab ends the week" {
  set_time_limit(120s)
  first = open_game(even_summer())
  first.click("Fry 0")
  expect first.count(css(".bowl")) == 1
  second = open_page()
  pass_week(second)
  expect first.count(css(".bowl")) == 0
}

test "the bowl tells of a fish that's half turned just as it is this week" {
  set_time_limit(120s)
  color = each(Shade.red, Shade.white)
  var summer = with_plain_fish(color)
  for _ in 1..4 { play_week(edit summer, []) }
  [before, today, after] =
    [3, 4, 5].map(week => describe(summer.brood[7].look(week))) else panic("there are three")
  expect today != before and today != after

  tab = open_game(summer)
  tab.click("Fry 7")
  expect tab.texts(css(".coloring")) == [today] and tab.name_of(css(".bowl")) == today
  expect tab.has_text(role(:dialog), "Only {color.name} so far.")
  tab.click("Put it back")
  pass_week(tab)
  expect tab.name_of(css(".roster .portrait")) == today
}

test "the bowl names a variety once the last patch has cleared, and a card once its sketch has" {
  set_time_limit(120s)
  var summer = with_fish(with_plain_fish(:red), 7, fish => fish.genes = nearly_clear(fish.genes, 7))
  for _ in 1..7 { play_week(edit summer, []) }
  tab = open_game(summer)
  tab.click("Fry 7")
  expect tab.count(css(".bowl")) == 1 and tab.count(css(".variety")) == 0
  tab.click("Put it back")

  // The fish is clear now, but its sketch isn't.
  pass_week(tab)
  expect tab.count(css(".variety")) == 0
  expect tab.attribute("Fry 7", "aria-description") == "undecided"
  tab.click("Fry 7")
  expect tab.texts(css("dialog .variety")) == ["Scarlet"]
  tab.click("Put it back")
  expect tab.texts(css(".roster .variety")) == ["Scarlet"]
  expect tab.attribute("Fry 7", "aria-description") == "Scarlet, undecided"
}
