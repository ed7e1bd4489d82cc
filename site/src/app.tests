import test_tabs { css, open_tab }

with test_tabs

test "the first screen shows the crowd in full cry" {
  tab = open_tab("/")
  expect tab.texts(css(".crowd .name")) == ["Anh", "Bruce", "Carla", "Dev", "Effie", "Finn"]
  expect tab.texts(css(".bubble q")) == ["Five more!", "Eight forty-five!", "Can we go in twos?"]
  expect tab.count(css(".figure.bidding")) == 2 and tab.count(css(".figure.effie.asking")) == 1
}
