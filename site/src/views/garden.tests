import test_tabs { BrowserTab, css, role, wait }
import ../rules/look { Shade }
import ../rules/summer { Summer }
import ../testing/keeper { click_each, open_game, open_page, pass_week, save_unheard, saved_summer }
import ../testing/samples { even_summer, made_plain, play_week, with_fish, with_pigment }

with test_tabs

test "offered fish go to the neighbors who like them, and leave the pond" {
  set_time_limit(120s)
  tab = open_game(with_fish(even_summer(), 3, fish => fish.genes.tail = 110))
  tab.click("Offer")
  click_each(tab, ["Fry 3", "Fry 1", "Fry 8"])
  expect tab.texts(css(".callers li")) == [
    "Old Bram wants a clear Ember first, then the biggest fish.",
    "Little Pia wants a clear Two-step first, then the longest tail.",
  ]
  expect tab.is_visible("3 on offer. They'll take up to 6 this week.")
  expect tab.texts(css(".forecast dd")) == ["60% full", "100%"]
  pass_week(tab)
  expect tab.texts(css(".news p"))
    == ["Old Bram took Fry 1 and Fry 8.", "Little Pia took Fry 3.", "You have 37 left."]
  expect tab.texts(css(".roster .name"))[..3] == ["Fry 0", "Fry 2", "Fry 4"]
  expect tab.is_visible(role(:img, "A pond with 37 goldfish"))
  pass_week(tab)
  expect tab.texts(css(".news p")) == ["Nobody took a fish last week.", "You have 37 left."]
}

test "keepers are left out of an offer of the rest, and a second pick undoes the first" {
  set_time_limit(120s)
  tab = open_game(even_summer())
  tab.press("k")
  click_each(tab, ["Fry 4", "Fry 5", "Fry 6", "Fry 5"])
  tab.click("Offer all but keepers")
  expect tab.is_visible("38 on offer. They'll pick the 6 they like best.")
  expect tab.texts(css(".forecast dd"))[0] == "55% full"
  tab.click("Take offers back")
  expect tab.count(css(".plan-offer")) == 0
  expect tab.texts(css(".plan-keep .name")) == ["Fry 4", "Fry 6"]
}

test "the summer can't end until all but six are on offer" {
  set_time_limit(120s)
  var summer = even_summer()
  for _ in 1..10 { play_week(edit summer, []) }
  tab = open_game(summer)
  tab.click("Feed flakes")
  tab.click("Keep")
  for id in 0..7 { tab.click("Fry {id}") }
  tab.click("Offer all but keepers")
  expect tab.is_visible("33 on offer, and 34 must go.") and tab.is_disabled("End the summer")
  tab.press("o")
  tab.click("Fry 0")
  expect tab.is_enabled("End the summer")
}

test "two tabs share one pond" {
  set_time_limit(120s)
  first = open_game(even_summer())
  second = open_page()
  first.click("Feed flakes")
  second.click("Offer all but keepers")
  expect second.is_disabled("Feed duckweed")
  first.click("End the week")
  expect first.is_visible("You have 34 left.") and second.is_visible("You have 34 left.")
}

test "a tab that has fallen behind gives away no fish that it didn't show on offer" {
  set_time_limit(120s)
  var summer = even_summer()
  summer.feed(:flakes)
  tab = open_game(summer)

  summer.end_week(1)
  summer.feed(:flakes)
  summer.change_plans(:undecided, :offer)
  save_unheard(tab, summer)
  expect tab.is_visible("0 on offer. They'll take up to 6 this week.")
  tab.click("End the week")
  expect saved_summer(tab).home_count() == 40

  // It says why, catches up, and can be played on.
  expect tab.is_visible("The game had moved on in another tab. Here it is as it stands.")
  expect tab.is_visible("40 on offer. They'll pick the 6 they like best.")
  wait(1s)
  tab.click("End the week")
  expect tab.is_visible("Week 3 of 10") and tab.is_visible("You have 34 left.")
}

// No fish shows a color before week 3. Every third one hides `few`, and the others hide `most`.
fn hiding(few: Shade, most: Shade) -> Summer {
  var summer = even_summer()
  for id in 0..40 {
    summer = with_fish(summer, id, fish => {
      plain = made_plain(fish.genes, if id % 3 == 0 { few } else { most })
      fish.genes = with_pigment(plain, 100, it => it.skin(2).all(shade => shade == :bronze))
    })
  }

  summer
}

fn some_pixels(tab: BrowserTab, canvas: Str) -> Text {
  box = tab.bounding_box(canvas)
  colors = List.filled_by(64, i => {
    tab.color_at(canvas, box.width * F64(4 + i % 8) / 15.0, box.height * F64(4 + i / 8) / 15.0)
  })

  colors.map(color => "{color.r} {color.g} {color.b}").join(", ")
}

// What a keeper sees who inspects one fish, offers them all, and ends the first week.
fn sights(summer: Summer) -> List<Text> {
  tab = open_game(summer)
  wait(1s)
  var seen: List<Text> = [tab.screen(), some_pixels(tab, css(".pond"))]
  tab.click("Fry 3")
  seen.extend([tab.screen(), some_pixels(tab, css(".bowl"))])
  tab.click("Put it back")
  tab.click("Offer all but keepers")
  seen.extend([tab.screen(), some_pixels(tab, css(".roster canvas"))])
  pass_week(tab)
  wait(1s)
  expect tab.is_visible("You have 34 left.")
  seen.extend([tab.screen(), some_pixels(tab, css(".pond"))])
  tab.close()
  seen
}

test "the page reads and looks the same, whichever colors are under the bronze" {
  set_time_limit(180s)
  expect sights(hiding(:red, :white)) == sights(hiding(:white, :red))
}

test "on a phone, a card's star and week are on a line above its sketch" {
  set_time_limit(120s)
  var summer = even_summer()
  summer.inspect(3)
  summer.set_plan(3, :keep)
  tab = open_game(summer)
  for width in [320, 390, 932] {
    tab.resize(width, 740)
    for note in [css(".mark", text: "★"), css(".sketched")] {
      box = tab.bounding_box(note)
      expect box.y + box.height <= tab.bounding_box(css(".roster canvas")).y
    }
  }
}
