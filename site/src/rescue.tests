import random
import test_tabs { BrowserTab, css, wait }
import ./testing/keeper { click_each, new_tab, open_game, open_page, open_saved, pass_week }
import ./testing/samples { edited_save, even_summer }

with test_tabs

fn says(tab: BrowserTab, words: Str) -> Bool { tab.has_text(css("body"), words) }

fn expect_a_week_to_last(tab: BrowserTab) {
  pass_week(tab)
  tab.reload()
  expect tab.is_visible("Week 2 of 10")
}

test "a saved game that has one fish twice isn't believed" {
  set_time_limit(120s)
  tab = open_game(even_summer())
  text = tab.stored(:local, "comets") else panic("it was just stored")
  tab.store(:local, "comets", text.replace(`"id":7,`, `"id":6,`))
  tab.reload()
  expect tab.count(css(".roster li")) == 40 and not tab.is_visible("Fry 0")

  // The game that takes its place lasts, and the old text is set aside.
  names = tab.texts(css(".roster .name"))
  tab.reload()
  expect tab.texts(css(".roster .name")) == names
  expect tab.stored(:local, "comets.unread") == text.replace(`"id":7,`, `"id":6,`)
}

test "a saved game with no meals, or with giant fish, gives way to one that can be played" {
  set_time_limit(120s)
  unfed = edited_save(it => it.summer.meals.clear())
  giants = edited_save(it => {
    for edit fish in it.summer.brood { fish.length = 90_000_000_000 }
  })

  tab = open_saved(each(unfed, giants))
  pass_week(tab)
  expect tab.is_visible("Week 2 of 10")
}

const lost_game = "Your saved game couldn't be read. It has been set aside, and this is a new one."

test "a keeper whose saved game can't be read is told so, even after looking away" {
  set_time_limit(120s)
  tab = open_saved(edited_save(it => it.summer.meals.clear()))
  wait(10s)
  expect tab.is_visible(lost_game)
}

test "whatever was saved, the page says that it's lost just when it has been replaced" {
  set_time_limit(180s)
  sound = edited_save(_ => {})
  (cut_short, from_another_version) = (sound.first_bytes(900), sound.replace("flakes", "peas"))
  texts: List<Text?> = [none, sound, "", "null", cut_short, from_another_version]
  text = texts[each(0..texts.size)]
  tab = new_tab()
  tab.store(:local, "comets", text)
  tab.visit("/")

  was_replaced = text is not none and tab.stored(:local, "comets") != text
  expect was_replaced == (text is not none and text != sound)
  expect tab.is_visible(lost_game) == was_replaced
  if was_replaced { expect tab.stored(:local, "comets.unread") == text }
}

test "each damaged text is set aside once, under a key of its own" {
  set_time_limit(120s)
  tab = open_saved("first")
  expect tab.is_visible(lost_game)
  for text in ["second", "first"] {
    tab.store(:local, "comets", text)
    tab.reload()
    expect tab.is_visible(lost_game)
  }

  expect tab.stored(:local, "comets.unread") == "first"
  expect tab.stored(:local, "comets.unread.2") == "second"
  expect tab.stored_keys(:local).sorted() == ["comets", "comets.unread", "comets.unread.2"]
}

test "a damaged save with no room for a copy stays until Start over, and then saving works" {
  set_time_limit(180s)
  text = "x".repeat(3_000_000)
  tab = open_saved(text)
  expect not says(tab, "has been set aside")
  expect says(tab, "no room to set it aside. Start over will discard it.")
  pass_week(tab)
  click_each(tab, ["Start over", "Cancel"])
  expect tab.stored(:local, "comets") == text

  click_each(tab, ["Start over", "Empty the ponds"])
  screen = tab.screen()
  tab.reload()
  expect tab.screen() == screen and not says(tab, "no room")
  expect_a_week_to_last(tab)
}

test "a damaged save with room for a copy is set aside whole" {
  set_time_limit(180s)
  text = "x".repeat(2_000_000)
  tab = open_saved(text)
  expect says(tab, "has been set aside") and not says(tab, "no room")
  expect_a_week_to_last(tab)
  expect tab.stored(:local, "comets.unread") == text
}

test "a short damaged save isn't said to be set aside in storage that takes no more writes" {
  set_time_limit(120s)
  tab = new_tab()
  tab.store(:local, "comets", "short")
  tab.set_storage_full(true)
  tab.visit("/")
  expect not says(tab, "has been set aside") and says(tab, "no room")
  expect tab.stored(:local, "comets") == "short"
}

type Happening = damage | fill_storage | free_storage | move | reload | cancel | start_over

fn has_copy(tab: BrowserTab, text: Str) -> Bool {
  tab.stored_keys(:local).any(key => key != "comets" and tab.stored(:local, key) == text)
}

test "whatever happens, the page is truthful about a damaged save, and loses none without a yes" {
  set_time_limit(180s)
  var rng = random.new(each(1, 2, 5))
  tab = open_saved("damaged")
  tab.click("Dismiss")

  // Each damaged save that the keeper hasn't agreed to discard.
  var texts: List<Text> = ["damaged"]
  var is_full = false
  for turn in 0..30 {
    in_the_way = texts.first_where(text => tab.stored(:local, "comets") == text)
    happening = if in_the_way is none and rng.chance(0.5) {
      Happening.damage
    } else {
      Happening.all[rng.between(1, Happening.all.size - 1)]
    }

    had_copy = in_the_way is some(text) and has_copy(tab, text)
    var is_discarded = false
    match happening {
      :damage => {
        texts.push("damaged {turn}")
        is_full = rng.chance(0.7)
        tab.store(:local, "comets", "damaged {turn}")
      }
      :fill_storage => is_full = true
      :free_storage => is_full = false
      :move => {
        tab.press("k")
        tab.click(css(".roster li:first-child button"))
      }
      :reload => tab.reload()
      :cancel => click_each(tab, ["Start over", "Cancel"])
      :start_over => {
        tab.click("Start over")
        is_discarded = tab.has_text(css("dialog"), "discard")
        expect is_discarded or not says(tab, "no room")
        tab.click("Empty the ponds")
        if is_discarded { texts.retain(text => text != in_the_way) }
      }
    }

    tab.set_storage_full(is_full)
    in_place = tab.stored(:local, "comets")
    expect texts.all(text => in_place == text or has_copy(tab, text))
    is_stuck = texts.any(text => in_place == text and not has_copy(tab, text))
    was_set_aside = in_the_way is some(text) and has_copy(tab, text)
    is_news = was_set_aside and not had_copy
    expect says(tab, "has been set aside") == (is_news or (was_set_aside and happening == :reload))
    if is_discarded { expect in_the_way is not none and in_place != in_the_way }

    // The page finds out that there's no room by trying to save.
    if happening is :move | :reload | :start_over or not is_stuck {
      expect says(tab, "no room") == is_stuck
      expect is_full or not is_stuck
    }

    if says(tab, "has been set aside") { tab.click(css("[data-kind] button")) }
  }
}

test "a second tab stops saying that there's no room once the first has started over" {
  set_time_limit(180s)
  first = open_saved("x".repeat(3_000_000))
  second = open_page()
  pass_week(second)
  expect says(first, "no room") and says(second, "no room")
  click_each(first, ["Start over", "Empty the ponds"])
  expect not says(second, "no room") and not says(second, "has been set aside")

  // Its own game still isn't saved, since that would erase the first tab's, and it says so.
  names = first.texts(css(".roster .name"))
  pass_week(second)
  expect says(second, "couldn't be saved") and first.texts(css(".roster .name")) == names
  second.reload()
  expect_a_week_to_last(second)
}

test "a yes discards only the damaged save that the keeper was asked about" {
  set_time_limit(180s)
  tab = open_saved("x".repeat(3_000_000))
  tab.click("Start over")
  other = "y".repeat(3_000_000)
  tab.store(:local, "comets", other, is_heard: each(false, true))
  tab.click("Empty the ponds")
  expect tab.stored(:local, "comets") == other and says(tab, "no room")
}
