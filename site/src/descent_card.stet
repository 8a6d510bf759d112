// Who goes down, and into which cave. Only the host can change them, and a leg has its own cave.
import avatar { Avatar }
import icons { Icon }
import ../../share/cave { Cave }
import ../../src/parties { ShownParty }
import ../../src/planning
import ../../src/underground
import ./roles

pub view DescentCard(party: ShownParty) {
  <section class="card stack" aria-label="The descent">
    <hgroup>
      <h2>"The descent"</h2>
      <p>
        if party.am_host {
          "Name one explorer. Everyone else works the rope."
        } else if party.leg is not none {
          "The host names the explorer."
        } else {
          "The host names the explorer and chooses the cave."
        }
      </p>
    </hgroup>
    <ExplorerChoice party={party}/>
    <CaveChoice party={party}/>
    <SetOff party={party}/>
  </section>
}

view ExplorerChoice(party: ShownParty) {
  <div class="explorers" role="group" aria-label="Explorer">
    for member in party.members {
      is_explorer = roles.is_explorer(party, member)
      <button
        class="plain choice"
        aria-label="{member.name} explores"
        aria-pressed={is_explorer}
        disabled={not party.am_host}
        on.click={await Server.planning.name_explorer(party.id, member.id)}
      >
        <Avatar name={member.name}/>
        <span>
          <strong>{member.name}</strong>
          <small>
            if is_explorer { "Explorer" } else { "Rope crew" }
          </small>
        </span>
      </button>
    }
  </div>
}

view CaveChoice(party: ShownParty) {
  <div class="caves" role="group" aria-label="Cave">
    for option in Cave.all if party.leg is none or option == party.plan.cave {
      <button
        class="plain choice"
        aria-label={option.title}
        aria-pressed={party.plan.cave == option}
        disabled={not party.am_host or party.leg is not none}
        on.click={await Server.planning.choose_cave(party.id, option)}
      >
        <span>
          <strong>{option.title}</strong>
          <small>"{option.ledges} ledges, {option.lamp} turns of lamp"</small>
          <small class="water">
            "Garbles {option.flips.with_noun("signal", "signals")} in {option.out_of}"
          </small>
        </span>
      </button>
    }
  </div>
}

view SetOff(party: ShownParty) {
  <div class="row">
    if party.am_host {
      <button
        class="primary"
        disabled={party.hitch is not none}
        on.click={await Server.underground.begin(party.id, party.plan, leg: party.leg)}
      >
        <Icon name={icons.lock}/>
        if party.leg is some(leg) { "Begin leg {leg.stage.number}" } else { "Begin the descent" }
      </button>
    }
    <p class="muted" role="status">
      match party.hitch {
        some(reason) => "{reason}"
        none if party.am_host => "This locks the code."
        none => "Everything is ready. The code locks when the host begins."
      }
    </p>
  </div>
}
