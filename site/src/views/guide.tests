import test_tabs { css, role }
import ../rules/judging { judge }
import ../testing/keeper { open_game }
import ../testing/samples { even_summer, with_markings }

with test_tabs

test "the guide shows what each pattern is worth, and explains the wishes and Undo" {
  set_time_limit(120s)
  tab = open_game(even_summer())
  tab.click("Guide")
  expect tab.texts(css(".varieties strong"))[..3]
    == ["Red cap, 50", "Stepping stones, 45", "Two-step, 38"]
  expect tab.texts(css(".lore strong"))[3..] == [
    "Only a clear fish will do.",
    "Wishes come first.",
    "Each wish earns 15 points and a favor.",
    "A slip can be taken back.",
    "What you've seen stays seen.",
    "It remembers only this visit.",
  ]
  tab.click("Close")
  expect tab.count(role(:dialog)) == 0
}

// The words between "What the judges look for" and the varieties.
fn judging_notes() -> Text {
  tab = open_game(even_summer())
  tab.click("Guide")
  tab.texts(css(".guide h3:last-of-type ~ p:not(.varieties ~ p)")).join(" ")
}

test "the Guide says that flecks don't count as markings, and how small they are" {
  set_time_limit(120s)
  notes = judging_notes()
  expect notes.contains("flecks of under eight patches don't count as markings")
  expect notes.contains("about the size of one scale")
}

const numbers: List<Text> = [
  "one", "two", "three", "four", "five", "six", "seven", "eight", "nine", "ten",
]

table described(markings: Int) -> Str {
  1    => "One sweeping marking"
  2    => "Two red markings"
  else => "Three or more red markings"
}

test "someone who counts markings as the Guide tells them to agrees with the judges" {
  set_time_limit(120s)
  notes = judging_notes()
  place = numbers.find_where(word => notes.contains("under {word} patches"))
    else panic("the Guide doesn't say how small a fleck is")
  smallest = place + 1
  for second in 0..=12 {
    for third in 0..=12 {
      for fourth in [0, 1, 7, 8] {
        sizes = [100, second, third, fourth]
        counted = described(sizes.count(size => size >= smallest))
        expect judge(with_markings(sizes)).variety.description == "{counted}, and 20 to 75% red"
      }
    }
  }
}
