import test_tabs { BrowserTab }
import ../rules/log { Log }
import ../rules/writing { write_log }

pub fn open_log(tab: BrowserTab, log: Log) {
  tab.add_file("log.csv", "text/csv", write_log(log).bytes)
  tab.click("Paste a log")
  tab.drop_files("Readings", ["log.csv"])
}
