import test_tabs { css, role, wait }
import ../testing/keeper { open_game, open_village, shade_on }
import ../testing/samples { ever_changing, ids, scored_summer, village_of, with_fish, with_wishes }
import ./portrait { describe }

with test_tabs

test "every fish is found in exactly one of the five ponds" {
  set_time_limit(120s)
  tab = open_game(scored_summer(25))

  // Old Bram took one early. In the last week 33 went in turns, and Dr. Whitlock chose first.
  ponds = [
    ("Your pond", 6), ("Mrs. Akane", 8), ("Dr. Whitlock", 9), ("Little Pia", 8), ("Old Bram", 9),
  ]
  var found = List<Text>()
  for (sign, count) in ponds {
    tab.click("{sign} ({count})")
    expect tab.is_visible(role(:img, "A pond with {count} goldfish"))
    found.append(tab.texts(css(".grown .name")))
  }

  expect found.sorted() == ids(0, 40).map(id => "Fry {id}").sorted()
}

test "the verdict adds up the six, and shows the one that got away as it was and as it is" {
  set_time_limit(120s)
  tab = open_game(scored_summer(25))
  expect tab.texts(css(".grown .points")) == ["19", "18", "17", "16", "15", "5"]
  expect tab.texts(css(".verdict > *")) == [
    "A breeder's eye",
    "90 points for your six",
    "+ 0 for 0 wishes, a total of 90",
    "You kept 5 of the brood's best six, who scored 115.",
  ]
  expect tab.texts(css(".got-away button")) == ["Fry 20 Scarlet 30 Left in week 1"]
  expect tab.is_visible("Old Bram has it now.")
  expect shade_on(tab, css(".got-away .then canvas"), 0.36, 0.5) == :bronze
  expect shade_on(tab, css(".got-away .now canvas"), 0.36, 0.5) == :red
}

test "going to see a fish opens its card, where the summer can be wound back" {
  set_time_limit(120s)
  tab = open_game(scored_summer(25))
  tab.click(css(".got-away button"))
  expect tab.texts(css(".judged div")) == [
    "Scarlet 5 of 50",
    "Body, 150 mm 25 of 30",
    "Tail, 50% of the body 0 of 20",
    "Number 1 of 40 30",
  ]
  expect shade_on(tab, css(".bowl"), 0.41, 0.45) == :red
  tab.type("Week", "1")
  wait(1s)
  expect tab.is_visible("Week 1, when you let it go")
  expect shade_on(tab, css(".bowl"), 0.41, 0.45) == :bronze
  tab.click("Put it back")
  expect tab.texts(css("[aria-selected=true]")) == ["Old Bram (9)"]
}

test "a fish that left late is shown with the colors that it had by then" {
  set_time_limit(120s)
  tab = open_game(with_fish(scored_summer(25), 6, fish => fish.genes.pace = 130))
  tab.click("Mrs. Akane (8)")
  expect tab.texts(css(".grown li"))[0] == "Fry 6 Snow 5 Left in week 10"
  expect shade_on(tab, css(".grown li:first-child .then canvas"), 0.36, 0.5) == :white
}

test "the keyboard can find a card's fish in the pond" {
  set_time_limit(120s)
  tab = open_game(scored_summer(25))
  tab.focus(css(".grown li:first-child button"))
  expect tab.texts(css(".noticed .name")) == ["Fry 4"]
  tab.press("tab")
  expect tab.texts(css(".noticed .name")) == ["Fry 3"]
  tab.focus("Guide")
  expect tab.count(css(".noticed")) == 0
}

test "nothing got away from a keeper who has the best six" {
  set_time_limit(120s)
  tab = open_game(scored_summer(0))
  expect tab.is_visible("You saw through the bronze") and tab.count(css(".got-away")) == 0
}

test "the verdict's headline goes by how many of the best six were kept" {
  set_time_limit(120s)
  (kept, expected) = each(
    (0, "A generous neighbor"),
    (1, "A hopeful eye"),
    (2, "A hopeful eye"),
    (3, "A good eye"),
    (4, "A good eye"),
  )

  // These were let go, and are big enough to beat all of the keeper's.
  var summer = scored_summer(0)
  for id in 20..26 - kept { summer = with_fish(summer, id, fish => fish.length = 160) }
  tab = open_game(summer)
  expect tab.texts(css(".verdict h2")) == [expected]
  expect tab.has_text(css(".verdict"), "You kept {kept} of the brood's best six")
}

test "each portrait on the tour, and each stop of the slider, is of the right week" {
  set_time_limit(180s)
  var summer = scored_summer(25)
  for id in [4, 6] {
    summer = with_fish(summer, id, fish => fish.genes = ever_changing(fish.genes))
  }

  (kept, given) = (summer.brood[4], summer.brood[6])
  tab = open_game(summer)
  (then, now) =
    (css(".grown li:first-child .then canvas"), css(".grown li:first-child .now canvas"))
  expect tab.name_of(then) == describe(kept.look(1)) and tab.name_of(now) == "100% red"
  expect tab.name_of(css("[aria-label='Breed Fry 4'] canvas")) == "100% red"

  tab.click("Mrs. Akane (8)")
  expect tab.name_of(then) == describe(given.look(10)) and tab.name_of(now) == "100% red"
  tab.click(css(".grown li:first-child button"))
  for week in 1..=11 {
    tab.type("Week", "{week}")
    expect tab.name_of(css(".bowl")) == describe(given.look(week))
  }
}

test "each summer's tour says which fish granted which wish, and adds 15 for each" {
  set_time_limit(120s)
  tab = open_village(village_of([
    with_wishes(scored_summer(0), [:akane, :bram]),
    with_wishes(scored_summer(0), [:whitlock], year: 2),
  ]))
  expect tab.texts(css(".total")) == ["+ 15 for 1 wish, a total of 105"]
  expect tab.texts(css(".outcomes li"))[..2]
    == ["Mrs. Akane's wish for an Ember lapsed.", "Fry 10 granted Dr. Whitlock's wish for a Frost."]

  tab.type("Which summer", "Summer 1")
  expect tab.texts(css(".score, .total"))
    == ["90 points for your six", "+ 30 for 2 wishes, a total of 120"]
  expect tab.texts(css(".outcomes li")) == [
    "Fry 6 granted Mrs. Akane's wish for a Scarlet.",
    "Dr. Whitlock's wish for a Snow lapsed.",
    "Little Pia's wish for a Two-step lapsed.",
    "Fry 7 granted Old Bram's wish for an Ember.",
  ]
  tab.click("Mrs. Akane (8)")
  expect tab.texts(css(".grown li:has(.wished) .name")) == ["Fry 6"]
}
