// Who is in the party, and how to invite another.
import avatar { Avatar }
import browser
import icons { Icon }
import router
import widgets/dialog
import widgets/toasts
import ../../src/parties { Member, ShownParty }
import ../../src/roster
import ./roles

pub view RosterCard(party: ShownParty) {
  <section class="card stack" aria-label="The party">
    <h2>"The party"</h2>
    <ul class="members" tabindex="-1">
      for member in party.members { <MemberRow party={party} member={member}/> }
    </ul>
    if not party.is_full or party.am_host { <Invitation party={party}/> }
    <LeaveButton party={party}/>
  </section>
}

view MemberRow(party: ShownParty, member: Member) {
  <li>
    <Avatar name={member.name}/>
    <div>
      <span class="member-name">{member.name}</span>
      <small class="muted">{standing(party, member)}</small>
    </div>
    if party.am_host and not member.is_me {
      <button
        class="ghost icon small"
        aria-label="Remove {member.name}"
        on.click={
          detail = "The invitation will change, so that they can't come back with it."
          question = "Remove {member.name}?"
          if await dialog.confirm(question, detail, accept: "Remove", is_destructive: true) {
            await Server.roster.remove(party.id, member.id)
          }
        }
      >
        <Icon name={icons.x}/>
      </button>
    }
  </li>
}

fn standing(party: ShownParty, member: Member) -> Text {
  var words = List<Text>()
  if member.is_host { words.push("host") }
  if roles.is_explorer(party, member) { words.push("explorer") }
  if member.is_me { words.push("you") }
  words.join(" · ")
}

// A full party has no invitation to hand out, but its host may still want to end the old one.
view Invitation(party: ShownParty) {
  <div class="invitation">
    <div>
      <small class="muted">"Invitation"</small>
      if party.is_full { "The party is full." } else { <code>{party.invitation}</code> }
    </div>
    <span class="row">
      if not party.is_full {
        <button class="small" on.click={await copy_link(party.invitation)}>
          <Icon name={icons.link}/>
          "Copy link"
        </button>
      }
      if party.am_host { <NewInvitationButton party_id={party.id}/> }
    </span>
  </div>
}

view NewInvitationButton(party_id: Str) {
  <button
    class="small"
    on.click={
      detail = "The old invitation and its link will stop working. Everyone in the party stays."
      question = "Make a new invitation?"
      if await dialog.confirm(question, detail, accept: "Make a new one", is_destructive: true) {
        await Server.roster.renew_invitation(party_id)
        toasts.show("The old invitation no longer works.", kind: :success)
      }
    }
  >
    <Icon name={icons.refresh_cw}/>
    "New invitation"
  </button>
}

fn copy_link(code: Str) {
  if await Clipboard.write("{window.location.origin}/join/{code}") {
    toasts.show("Link copied. Send it to your friends.", kind: :success)
  } else {
    toasts.show("This browser wouldn't copy it. Tell your friends {code} instead.", kind: :warning)
  }
}

view LeaveButton(party: ShownParty) {
  <button
    class="ghost small leave"
    on.click={
      is_last = party.members.size == 1
      detail = if is_last {
        "You're its last member, so it will be deleted with its talk and its logbook."
      } else {
        "You'll need an invitation to come back."
      }

      if await dialog.confirm(
        "Leave {party.name}?",
        detail,
        accept: "Leave",
        is_destructive: true,
      ) {
        await Server.roster.leave(party.id, is_last: is_last)
        router.push("/")
      }
    }
  >
    "Leave the party"
  </button>
}
