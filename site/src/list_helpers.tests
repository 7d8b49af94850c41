// Steps and questions for the dialog that lists the beaches.
import test_tabs { BrowserTab, css }

pub fn choose_beach(tab: BrowserTab, number: Int) {
  tab.click(css(".chooser"))
  tab.click(css("ol:not(.own) li:nth-child({number}) .level"))
}

pub fn choose_own(tab: BrowserTab, number: Int) {
  tab.click(css(".chooser"))
  tab.click(css(".own li:nth-child({number}) .level"))
}

// The name and the record of each of your beaches, and then the total of stars.
pub fn listing(tab: BrowserTab) -> List<Text> {
  tab.click(css(".chooser"))
  texts = tab.texts(css(".own .level :is(strong, .record small)")) + tab.texts(css(".total"))
  tab.click("Close")
  texts
}

// What the list says of each beach's limit.
pub fn storms(tab: BrowserTab) -> List<Text> {
  tab.click(css(".chooser"))
  texts = tab.texts(css(".level .storm"))
  tab.click("Close")
  texts
}

pub fn delete(tab: BrowserTab, name: Str) {
  tab.click(css(".chooser"))
  tab.click("Delete {name}")
  tab.click(css(".confirm .danger"))
  tab.click("Close")
}
