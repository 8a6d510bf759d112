// The four actions that the crew picks from, and who has their hands on each.
import avatar { Avatar }
import ../../share/code { Action }
import ../../share/flips { can_arrive_as, Waterfall }
import ../../share/leg { waterfall_of }
import ../../share/tugs { distance, Pattern }
import ../../src/parties { Member, ShownParty }
import ../../src/rope
import ../../src/sight { CrewSight }
import ./signs { ActionName, Marks }

pub view ActionPicker(party: ShownParty, seen: CrewSight) {
  live crew_size = party.members.size - 1

  <div class="options">
    for choice in Action.all {
      hands = party.members.filter(member => {
        seen.picks.any(pick => pick.member_id == member.id and pick.choice == choice)
      })

      <button
        class="plain option"
        aria-label="Pick {choice.label}"
        aria-describedby="about-{choice.name}"
        aria-pressed={hands.any(member => member.is_me)}
        disabled={seen.heard is none}
        on.click={await Server.rope.pick(party.id, seen.progress.turn, choice)}
      >
        <ActionName meaning={choice}/>
        <span class="about" id="about-{choice.name}">
          <Likeness
            agreed={party.plan.code.pattern_for(choice)}
            waterfall={waterfall_of(party.leg)}
            heard={seen.heard}
          />
          if @crew_size > 1 { <Hands members={hands}/> }
        </span>
      </button>
    }
  </div>
  if @crew_size > 1 {
    <div class="row agreement">
      <p class="muted">
        if @crew_size == 2 {
          "The rope moves when you both agree."
        } else {
          "The rope moves when {@crew_size / 2 + 1} of you agree."
        }
      </p>
      if seen.haulable is some(choice) {
        <button
          class="small end"
          on.click={await Server.rope.haul(party.id, seen.progress.turn, choice)}
        >
          "{choice.label} without waiting"
        </button>
      }
    </div>
  }
}

view Likeness(agreed: Pattern, waterfall: Waterfall, heard: Pattern?) {
  live tugs_off = heard.map(pattern => distance(agreed, pattern))
  live is_possible = heard is some(pattern) and can_arrive_as(waterfall, agreed, pattern)

  <Marks pattern={agreed} against={heard}/>
  <small class="likeness" class.possible={@is_possible}>
    match @tugs_off {
      none => ""
      some(0) => "Exact match"
      some(1) if not @is_possible => "Can't flip that way"
      some(count) => "{count.with_noun("tug", "tugs")} off"
    }
  </small>
}

view Hands(members: List<Member>) {
  <span class="faces hands" role="img" aria-label={members.map(member => member.name).join(", ")}>
    for member in members { <Avatar name={member.name} title={member.name}/> }
  </span>
}
