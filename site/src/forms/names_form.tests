import test_tabs { open_tab }

with test_tabs

test "new councillors need names that aren't taken" {
  tab = open_tab("/")
  tab.click("Add councillors")
  tab.click("Save")
  expect tab.is_visible("Give at least one name.")
  tab.paste("Names", "Ada Pike, ada pike,")
  tab.click("Save")
  expect tab.is_visible("There’s already a councillor called ada pike.")
}
