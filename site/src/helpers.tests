// Steps that several page tests take.
import test_tabs { BrowserTab }

pub fn add_officer(tab: BrowserTab, name: Str, island: Str, offices: Str) {
  tab.click("Add officer")
  tab.type("Name", name)
  tab.type("Lives on", island)
  tab.paste("Offices", offices)
  tab.click("Save")
}
