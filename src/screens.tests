// What several scenes read from a screen.
import test_tabs { BrowserTab, css }

// What a report says was meant, sent and arrived, of the signal that the rope never moved on.
pub fn last_signal(tab: BrowserTab) -> List<Text> {
  if not tab.is_visible("The rope never moved on this signal") { return [] }
  patterns = [2, 3].filter_map(i => {
    tab.attribute(css(".last-signal dl > :nth-child({i}) .marks"), "aria-label")
  })

  tab.texts(css(".last-signal dl > :first-child dd")) + patterns
}
