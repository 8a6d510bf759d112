// Where an invitation's link leads.
import router
import ../../src/roster
import ./layout { Shell }

view InvitationScreen(code: Text) at "/join/{code}" in Shell {
  live preview = await Server.roster.preview(code)

  <title>"Join {@preview.name}"</title>
  <main class="flow narrow">
    <div class="card stack">
      <p class="eyebrow">"You're invited"</p>
      <h1>{@preview.name}</h1>
      <p class="muted">"{@preview.host_name} hosts this party of {@preview.member_count}."</p>
      if @preview.joined_id is some(id) {
        <a class="button primary" href="/parties/{id}">"Go to your party"</a>
      } else {
        <button
          class="primary"
          on.click={
            id = await Server.roster.join(code)
            router.replace("/parties/{id}")
          }
        >
          "Join the party"
        </button>
      }
    </div>
  </main>
}
