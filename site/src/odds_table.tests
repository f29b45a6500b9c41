import test_tabs { css }
import ./playing { choose, open_at, pick_threshold }

with test_tabs

test "the table lists the possible streaks near the player's, and judges each" {
  tab = open_at(:mound, "LLLWLWLWWW")
  expect tab.texts(css("tbody tr")) == [
    "1 or more 252 100% Ordinary",
    "2 or more 246 97.6% Ordinary",
    "3 or more 126 50.0% Ordinary",
    "4 or more 36 14.2% Ordinary",
    "5 or more 6 2.3% Unusual",
  ]
  expect tab.texts(css(".own-line")) == ["3 or more", "126", "50.0%", "Ordinary"]
  pick_threshold(tab, "1% (1 in 100)")
  expect tab.texts(css("tbody tr"))[4] == "5 or more 6 2.3% Can't tell"
  expect tab.texts(css("tbody tr > :last-child")) == ["Can't tell"; 5]
}

test "the table goes three streaks each way" {
  tab = open_at(:mound, "LLLLL" + "WL".repeat(6))
  expect tab.texts(css("tbody tr > :first-child")) == [2, 3, 4, 5, 6, 7, 8].map(n => "{n} or more")
}

test "the table follows the choice for draws" {
  tab = open_at(:mound, "WWWLLLDLLLWWW")
  expect tab.texts(css(".own-line")) == ["3 or more", "6,524", "54.3%", "Ordinary"]
  choose(tab, "adds to a streak")
  expect tab.texts(css("tbody tr"))[2..]
    == ["6 or more 343 2.8% Unusual", "7 or more 49 0.4% Unusual"]
}
