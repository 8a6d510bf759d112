// The party's talk. The explorer doesn't have this while they're underground.
import icons { Icon }
import ../../src/talk

pub view TalkCard(party_id: Str, title: Str, hint: Str) {
  live remarks = Server.talk.list(party_id)
  var sent_count = 0

  <section class="card stack" aria-label={title}>
    <h2>{title}</h2>
    <div class="remarks" role="log" tabindex="0" aria-label="Messages" follow={@sent_count}>
      if @remarks is some(remarks) {
        if remarks.is_empty() { <p class="muted">{hint}</p> }
        for remark in remarks {
          <p class="remark" class.mine={remark.is_mine}>
            <small>{remark.speaker}</small>
            <span>{remark.words}</span>
          </p>
        }
      }
    </div>
    <form
      on.submit={
        await Server.talk.say(party_id, form)
        form.reset()
        @sent_count += 1
      }
    >
      <div>
        <input
          name="words"
          aria-label="Message"
          placeholder="Say something"
          required
          autocomplete="off"
        />
      </div>
      <button class="icon" aria-label="Say it"><Icon name={icons.send_horizontal}/></button>
    </form>
  </section>
}
