// Where an invitation's link leads.
import router
import ../../src/roster
import ./layout { Shell }
import ./surface_picture { CampPicture }

view InvitationScreen(code: Text) at "/join/{code}" in Shell {
  live preview = await Server.roster.preview(code)

  <title>"Join {@preview.name}"</title>
  <main class="flow narrow">
    <div class="card stack">
      <CampPicture party_size={@preview.member_count}/>
      <hgroup>
        <p class="eyebrow">"You're invited"</p>
        <h1>{@preview.name}</h1>
        <p>"{@preview.host_name} hosts this party of {@preview.member_count}."</p>
      </hgroup>
      if @preview.joined_id is some(id) {
        <a class="button primary" href="/parties/{id}">"Go to your party"</a>
      } else {
        <button
          class="primary"
          on.click={
            id = await Server.roster.join(code)
            router.replace("/parties/{id}")
          }
        >
          "Join the party"
        </button>
      }
    </div>
  </main>
}
