// Keeping a party's screens up to date in a tab that nobody is looking at.
import tab

// Following changes rests in a hidden tab. But that's where someone relies on the title and the
// sound to call them back, and the tab has to move to the report when its descent ends. This draws
// nothing.
pub view RefreshWhileHidden() {
  task keep_up {
    run while not tab.visible

    loop {
      await sleep(3s)
      Server.refresh()
    }
  }
}
