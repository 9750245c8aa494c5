// Steps that tests take on several screens.
import test_tabs { BrowserTab }

pub fn confirm_on(tab: BrowserTab, title: Str) {
  tab.click("Confirm: {title}")
  tab.click("Yes, confirm")
}
