import test_tabs { css, open_tab }

with test_tabs

test "the face that you choose is the one you begin with, even after a reload" {
  tab = open_tab("/")
  tab.click("Umber")
  tab.click("Begin at twenty")
  tab.reload()
  expect tab.attribute(css(".frame svg"), "aria-label") == "Your face at 20, with 0 creases"
  expect tab.count(css(`.frame path[fill="#7a4b32ff"]`)) == 1
}
