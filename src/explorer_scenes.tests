// Scenes that read back what the explorer's screen shows.
import test_tabs { css }
import server/scenarios { wait }
import ./friends { set_off }
import ./main { play }

with scenarios, test_tabs

test "the explorer's picture has each gap and hazard in reach, all the way down" {
  play(() => {
    friends = set_off()
    tab = friends.cy.open_tab(friends.address())
    var kinds_seen = Set<Text>()
    while not friends.is_in_camp() {
      wait(1s)
      seen = friends.explorer_sight()
      (spot, ledge) = (seen.spot, seen.ledges[seen.spot.depth])

      // Lanes are 64 apart, and ledges 130.
      (x, y) = (82 + 64 * spot.lane, 130 + 130 * spot.depth)
      expect tab.attribute(css(".explorer"), "transform") == some("translate({x} {y})")
      expect tab.count(css(".gap")) == seen.ledges.sum(it => it.gaps.size)
      for lane in ledge.gaps {
        expect tab.count(css(".gap[d^='M{74 + 64 * lane} {y + 46} ']")) == 1
      }

      has_bats = spot.is_new and ledge.hazard == some(:bats)
      bats_ahead = seen.ledges[spot.depth + 1..].count(it => it.hazard == some(:bats))
      expect tab.count(css(".bats")) == bats_ahead + Int(has_bats)
      expect tab.count(css(".loose-rock"))
        == seen.ledges.count(it => it.hazard == some(:loose_rock))
      expect tab.is_visible("Bats! Anything but a hold is a bump this turn.") == has_bats
      expect tab.is_visible("Loose rock! Holding here is a bump.")
        == (ledge.hazard == some(:loose_rock))
      for warning in tab.texts(css(".alert")) { kinds_seen.add(warning) }
      friends.play_turn(friends.safe_action())
    }

    expect kinds_seen.size == 2
  })
}
