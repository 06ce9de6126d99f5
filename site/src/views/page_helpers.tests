import test_tabs { BrowserTab }
import ../rules/log { Log }
import ../rules/writing { write_log }

pub fn open_log(tab: BrowserTab, log: Log) { open_text(tab, write_log(log)) }

pub fn open_text(tab: BrowserTab, text: Str) {
  tab.add_file("log.csv", "text/csv", text.bytes)
  tab.click("Paste a log")
  tab.drop_files("Readings", ["log.csv"])
}

// A number's field only takes what's typed once Enter is pressed.
pub fn enter(tab: BrowserTab, field: Str, text: Str) {
  tab.type(field, text)
  tab.press("enter")
}
