// The first screen lists this person's parties, and lets them start or join another.
import avatar { Avatar }
import router
import ../../src/parties { ListedParty }
import ../../src/roster
import ./how_to_play { HowToPlay }
import ./layout { Field, Shell }
import ./narration

view HomeScreen() at "/" in Shell {
  live listed = await Server.parties.mine()

  <main class="flow">
    <header><h1>"Your parties"</h1></header>
    if @listed.is_empty() {
      <p class="empty">"You aren't in a party yet. Start one, and invite at least one friend."</p>
    }
    <ul class="parties">
      for party in @listed { <PartyCard party={party}/> }
    </ul>
    <div class="columns"><StartForm/><JoinForm/></div>
    <HowToPlay/>
  </main>
}

view PartyCard(party: ListedParty) {
  <li class="card stack">
    <hgroup>
      <h3><a href="/parties/{party.id}">{party.name}</a></h3>
      <p>{narration.listed(party.member_names)}</p>
    </hgroup>
    <div class="row">
      <div class="faces">
        for i, name in party.member_names key i { <Avatar name={name}/> }
      </div>
      if party.is_underground {
        <span class="badge warning end">"Underground now"</span>
      } else {
        <span class="badge end">"In camp"</span>
      }
    </div>
  </li>
}

view StartForm() {
  <form
    class="card"
    on.submit={
      id = await Server.parties.start(form)
      form.reset()
      router.push("/parties/{id}")
    }
  >
    <h2>"Host a party"</h2>
    <Field label="Party name" name="name" placeholder="The Damp Moles" required autocomplete="off"/>
    <button class="primary">"Start a party"</button>
  </form>
}

view JoinForm() {
  <form
    class="card"
    on.submit={
      id = await Server.roster.join(form)
      form.reset()
      router.push("/parties/{id}")
    }
  >
    <h2>"Join your friends"</h2>
    <Field label="Invitation" name="code" placeholder="K7QM-2X9D-HT4W" required autocomplete="off"/>
    <button>"Join a party"</button>
  </form>
}
