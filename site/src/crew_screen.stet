// What the crew sees, at the top of the rope.
import ../../share/code { Code }
import ../../share/flips { Waterfall }
import ../../share/leg { waterfall_of }
import ../../share/tugs { Pattern }
import ../../src/descent { TurnId }
import ../../src/parties { ShownParty }
import ../../src/sight { CrewSight, CrewTurn }
import ./action_picker { ActionPicker }
import ./descent_header { CallOffButton, DescentHeader }
import ./narration
import ./roles
import ./roster_card { RosterCard }
import ./signs { ActionName, Marks }
import ./sound
import ./surface_picture { SurfacePicture }
import ./talk_card { TalkCard }
import ./waterfall_picture { WaterfallCard }

pub view CrewScreen(party: ShownParty, seen: CrewSight) {
  live explorer = roles.explorer_name(party) else "The explorer"

  <main class="flow">
    <DescentHeader party={party} progress={seen.progress} duty="You're on the rope crew"/>
    <div class="main-and-side">
      <div class="stack">
        <section class="card stack" aria-label="The rope">
          <SurfacePicture crew_size={party.members.size - 1} is_tugged={seen.heard is not none}/>
          if seen.progress.lamp_left == 0 { <p class="alert danger">{narration.lamp_is_out}</p> }
          <div class="arrival" role="status">
            match seen.heard {
              some(heard) => <Arrival
                code={party.plan.code}
                waterfall={waterfall_of(party.leg)}
                heard={heard}
                turn={seen.progress.turn}
              />
              none => <Stillness explorer={@explorer} last={seen.past.last()}/>
            }
          </div>
          <ActionPicker party={party} seen={seen}/>
        </section>
        <WaterfallCard leg={party.leg}/>
        <div class="stack narrow-last">
          <History past={seen.past}/>
          <CallOffButton party={party} number={seen.progress.turn.descent}/>
        </div>
      </div>
      <div class="stack">
        <TalkCard
          party_id={party.id}
          title="Crew talk"
          hint="{@explorer} can't hear this until they're back."
        />
        <RosterCard party={party}/>
      </div>
    </div>
  </main>
}

view Arrival(code: Code, waterfall: Waterfall, heard: Pattern, turn: TurnId) {
  // A signal is played in its own turn, or not at all. Two turns in a row may have the same one.
  task ring {
    restart on turn

    on_exit(() => sound.play_tugs.stop())
    sound.play_tugs(heard[..])
    await until not sound.play_tugs.running
  }

  <Marks pattern={heard} class="arriving"/>
  <p>{narration.first_impression(code, waterfall, heard)}</p>
}

view Stillness(explorer: Str, last: CrewTurn?) {
  match last {
    none => <strong>"The rope hangs still."</strong>
    some(turn) if turn.was_bump => <strong class="thud">"A thud, and a yelp from below!"</strong>
    some(_) => <strong>"That seemed to go well."</strong>
  }
  <p class="muted">"Waiting for {explorer} to tug…"</p>
}

view History(past: List<CrewTurn>) {
  <section class="card stack" aria-label="So far">
    <h2>"So far"</h2>
    if past.is_empty() { <p class="muted">"Each turn will be noted here."</p> }
    <ol class="history">
      for i, turn in reverse past key i {
        <li>
          <span class="muted">"Turn {i + 1}"</span>
          <Marks pattern={turn.heard}/>
          <ActionName meaning={turn.taken}/>
          if turn.was_bump { <span class="badge danger">"Bump"</span> }
        </li>
      }
    </ol>
  </section>
}
