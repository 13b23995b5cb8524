// These play Mellifera, where the answers were worked out by hand from this part of the family.
//
// King Quentin has a father, Horace (died 1275), sisters Lavinia and Mabel, an aunt, Ludmila (died
// 1273), and her children Conrad and Nesta. Lavinia has Oswald in 1271, Alaric in 1273 and Edmund
// in 1274. In 1273 Quentin marries his second cousin Tabitha, the sister of Ludwig the beekeeper.
// They have Pepin in the summer of 1275, Jasper early in 1279, and Dagmar in 1287.
import test_tabs { css, open_tab }

with test_tabs

test "the tree starts with those born so far, and marks the dead and the emigrants" {
  tab = open_tab("/")
  expect tab.count(css(".relative")) == 21 and tab.count(css(".descent")) == 20
  expect tab.texts(css(".relative.lead .name")) == ["Quentin", "Ludwig"]
  expect tab.texts(css(".relative.dead .name"))
    == ["Clovis", "Humphrey", "Sigmund", "Edith", "Otto", "Beatrix", "Emmeline"]
  expect tab.texts(css(".relative:has(.ship) .name")) == ["Fulk", "Cordelia"]
  expect tab.texts(css(".relative.in-line .name"))
    == ["Horace", "Ludmila", "Conrad", "Nesta", "Lavinia", "Mabel"]
  expect tab.texts(css(".relative .position")) == ["1", "4", "5", "6", "2", "3"]
}
