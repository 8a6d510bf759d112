// What a visitor sees, whichever address they came to.
import router
import ../../share/cave { Ledge, Move, Spot }
import ./how_to_play { HowToPlay }
import ./shaft_picture { ShaftPicture }
import ./sign_in { SignInForm }

const poster_ledges: List<Ledge> = [
  Ledge { gaps: [1] },
  Ledge { gaps: [3] },
  Ledge { gaps: [1, 4], hazard: :bats },
  Ledge { gaps: [2] },
]

const poster_moves: List<Move> = [
  Move { to: Spot { depth: 1, lane: 1 }, bump: none },
  Move { to: Spot { depth: 1, lane: 2, is_new: false }, bump: none },
]

pub view Welcome() {
  <main class="flow">
    <div class="hero">
      <div class="pitch">
        <p class="eyebrow">"A cooperative cave descent for 2 to 8 friends"</p>
        <h1>"Tugs on the Rope"</h1>
        <p class="lead">
          "Invent a code of rope tugs together. Then find out whether it survives the waterfall."
        </p>
        if router.segments().first() == some("join") {
          <p class="alert">
            "You've been invited to a party. Sign in or create an account to join it."
          </p>
        }
        <SignInForm/>
      </div>
      <ShaftPicture
        ledges={poster_ledges}
        ledge_count={6}
        moves={poster_moves}
        light={:lamp}
        label="An explorer hangs on a rope beside a waterfall, with ledges and bats below"
      />
    </div>
    <HowToPlay/>
  </main>
}
