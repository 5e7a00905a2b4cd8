// A held pair can hang two squares past its tray, over the rest of the page.
import test_tabs { css, open_tab, wait }
import ./playing { press_keys }

with test_tabs

test "a card takes its own click while a held piece hangs over it" {
  tab = open_tab("/?puzzle=5")
  press_keys(tab, "c down down right")
  wait(1s)
  partner = tab.bounding_box("Amber partner")
  expect tab.bounding_box(css(".held .half-left .face")).overlaps(partner)
  tab.point_at("Amber partner", partner.width / 2.0, partner.height / 2.0)
  tab.pointer_down()
  tab.pointer_up()
  expect tab.count(css(".pair-coral")) == 0 and tab.count(css(".pair-amber.held")) == 1
}
