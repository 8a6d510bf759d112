// What the server saves, and the rules that it follows. Rows are held in memory, and each change is
// synced to a log on disk before the reply is sent.
import server/members
import server/private_rows { Private }
import server/saved_state
import server/store
import ../share/code { Code }
import ../share/leg { Leg }
import ./descent { Descent }
import ./descent_rules
import ./expedition { Expedition }
import ./expedition_rules
import ./party { Party }
import ./party_rules

// A form shows the message that follows each `where`.
pub type UserName = Text
  where not it.is_blank() and it.char_count() <= 40, "Enter a name of up to 40 characters."

pub type Words = Text
  where not it.is_blank() and it.char_count() <= 300, "Write a message of up to 300 characters."

pub data Message { speaker_id: Text, words: Words }

pub data PartyIndexes { member: store.Index<Text>, invitation: store.Index<Text> }

pub PartyIndexes is store.Indexes<Text, Party> {
  fn add_keys(edit self, _id: Text, party: Party) {
    claim every key: Text {
      @invitation.has(key) == (old @invitation.has(key) or key == party.invitation)
    }

    claim every key: Text {
      @member.has(key) == (old @member.has(key) or party.member_ids.has(key))
    }

    @invitation.add_unique(party.invitation)
    for member_id in party.member_ids { @member.add(member_id) }
  }
}

// A descent that has ended, which the whole party may see.
pub data Entry {
  descent: Descent,
  code: Code,
  explorer_id: Text,
  crew_ids: List<Text>,
  ended: Moment,
}

pub type State {
  // By user id. Show these to others, and not email addresses.
  pub names: store.Table<Text, UserName> = store.Table(),
  pub parties: store.Table<Text, Party, store.InMemory, PartyIndexes> = store.Table(),  // by id

  // The descent that each party is on, if any, by the party's id. Its owner is its explorer.
  pub underway: store.Table<Text, Private<Descent>> = store.Table(),
  pub logbook: store.Table<(Text, Int), Entry> = store.Table(),      // by party id and number
  pub messages: store.Table<(Text, Text), Message> = store.Table(),  // by party id and their own

  // Each party's latest expedition, even if it's over, by the party's id.
  pub expeditions: store.Table<Text, Expedition> = store.Table(),

  // The name that someone had when they last left a party, by the party's id and their own.
  pub parting_names: store.Table<(Text, Text), Text> = store.Table(),

  // The name that someone had before their first change, by user id. `names.name_in` says why.
  pub original_names: store.Table<Text, Text> = store.Table(),
}

pub State is store.Tables

// The leg that a party is at, if it's on an expedition.
pub fn State.leg_of(self, party_id: Str) -> Leg? { @expeditions.get(party_id)?.leg() }

pub const database = saved_state.Database<State>.new()

// Users sign in with an email address that they've shown is theirs. Their session is in a cookie.
pub const store_options: saved_state.Options = saved_state.Options {
  members: members.Options { token_transport: :cookie, names: :confirmed_emails },
}

pub State is saved_state.Stored {
  keeps_members = true
  keeps_jobs = true

  // This runs after every change, whichever mutation, job or sign-up made it. If a rule is broken,
  // nothing is saved, and `stet prove` shows that no mutation can break one.
  //
  // A change has to pass every rule, so their order doesn't affect what's saved or answered. It
  // does decide which one the log names, and so which one a test expects: that's the first that is
  // broken. A rule that another implies, such as `best_never_falls`, has to come before that one,
  // or no test could name it.
  fn rules(before: State, after: State, edit tx: saved_state.Tx) {
    // A new table won't compile until it's listed here.
    State {
      names: _,
      parties: _,
      underway: _,
      logbook: _,
      messages: _,
      expeditions: _,
      parting_names: _,
      original_names: _,
    } = after

    user_id = tx.user_id

    // ---- party_rules.stet

    only_own_name = tx.keeps_rule(
      "nobody sets someone else's name",
      party_rules.only_own_name(before, after, user_id),
    )
    proved require only_own_name

    only_members_change = tx.keeps_rule(
      "nobody outside a party changes it, except by joining",
      party_rules.only_members_change(before, after, user_id),
    )
    proved require only_members_change

    people_join_by_choice = tx.keeps_rule(
      "nobody is put in a party by someone else",
      party_rules.people_join_by_choice(before, after, user_id),
    )
    proved require people_join_by_choice

    rosters_are_sound = tx.keeps_rule(
      "a party has its host and up to seven others, and nobody twice",
      party_rules.rosters_are_sound(before, after),
    )
    proved require rosters_are_sound

    only_host_removes = tx.keeps_rule(
      "only the host removes someone else",
      party_rules.only_host_removes(before, after, user_id),
    )
    proved require only_host_removes

    only_host_renews = tx.keeps_rule(
      "only the host changes the invitation",
      party_rules.only_host_renews(before, after, user_id),
    )
    proved require only_host_renews

    host_stays =
      tx.keeps_rule("nobody takes the host's place", party_rules.host_stays(before, after, user_id))
    proved require host_stays

    only_host_plans = tx.keeps_rule(
      "only the host names the explorer and chooses the cave",
      party_rules.only_host_plans(before, after, user_id),
    )
    proved require only_host_plans

    plan_is_locked = tx.keeps_rule(
      "the code, the explorer and the cave lock when a descent begins",
      party_rules.plan_is_locked(before, after),
    )
    proved require plan_is_locked

    explorer_leaves_party_alone = tx.keeps_rule(
      "the explorer changes nothing in the party from underground",
      party_rules.explorer_leaves_party_alone(before, after, user_id),
    )
    proved require explorer_leaves_party_alone

    explorer_keeps_name = tx.keeps_rule(
      "an explorer's name doesn't change while they're underground",
      party_rules.explorer_keeps_name(before, after),
    )
    proved require explorer_keeps_name

    parting_names_are_kept = tx.keeps_rule(
      "a party keeps the name that someone had when they left",
      party_rules.parting_names_are_kept(before, after),
    )
    proved require parting_names_are_kept

    original_names_are_kept = tx.keeps_rule(
      "the name that someone had before their first change is kept",
      party_rules.original_names_are_kept(before, after),
    )
    proved require original_names_are_kept

    only_host_begins = tx.keeps_rule(
      "only the host begins a descent",
      party_rules.only_host_begins(before, after, user_id),
    )
    proved require only_host_begins

    descents_have_teams = tx.keeps_rule(
      "a descent has the explorer who was named, and a crew",
      party_rules.descents_have_teams(before, after),
    )
    proved require descents_have_teams

    speakers_are_in_earshot = tx.keeps_rule(
      "people speak only for themselves, in their own party, and not from underground",
      party_rules.speakers_are_in_earshot(before, after, user_id),
    )
    proved require speakers_are_in_earshot

    talk_is_dropped_in_earshot = tx.keeps_rule(
      "no message is rewritten, or dropped by someone who is out of earshot",
      party_rules.talk_is_dropped_in_earshot(before, after, user_id),
    )
    proved require talk_is_dropped_in_earshot

    // ---- descent_rules.stet

    begins_as_planned = tx.keeps_rule(
      "a descent begins at the top of the planned cave, with four different patterns",
      descent_rules.begins_as_planned(before, after, private_rows.read_as),
    )
    proved require begins_as_planned

    shafts_are_fair = tx.keeps_rule(
      "a descent begins in a shaft that can be descended without a bump",
      descent_rules.shafts_are_fair(before, after, private_rows.read_as),
    )
    proved require shafts_are_fair

    never_rewritten = tx.keeps_rule(
      "nobody rewrites a descent",
      descent_rules.never_rewritten(before, after, private_rows.read_as),
    )
    proved require never_rewritten

    flips_follow_the_waterfall = tx.keeps_rule(
      "a waterfall only flips a tug in a way that its place allows",
      descent_rules.flips_follow_the_waterfall(before, after, private_rows.read_as),
    )
    proved require flips_follow_the_waterfall

    only_members_take_part = tx.keeps_rule(
      "nobody outside a party changes its descent",
      descent_rules.only_members_take_part(before, after, user_id),
    )
    proved require only_members_take_part

    each_keeps_to_their_end = tx.keeps_rule(
      "only the explorer sends, and only the crew acts",
      descent_rules.each_keeps_to_their_end(before, after, user_id, private_rows.read_as),
    )
    proved require each_keeps_to_their_end

    called_off_in_own_name = tx.keeps_rule(
      "nobody calls off a descent in someone else's name",
      descent_rules.called_off_in_own_name(before, after, user_id, private_rows.read_as),
    )
    proved require called_off_in_own_name

    people_pick_for_themselves = tx.keeps_rule(
      "nobody makes, changes or drops someone else's pick",
      descent_rules.people_pick_for_themselves(before, after, user_id, private_rows.read_as),
    )
    proved require people_pick_for_themselves

    one_pick_each = tx.keeps_rule(
      "nobody has two picks",
      descent_rules.one_pick_each(before, after, user_id, private_rows.read_as),
    )
    proved require one_pick_each

    only_crew_has_picks = tx.keeps_rule(
      "only the crew has picks",
      descent_rules.only_crew_has_picks(before, after, private_rows.read_as),
    )
    proved require only_crew_has_picks

    moves_follow_the_shaft = tx.keeps_rule(
      "a turn's move is what its action does at that place in the shaft",
      descent_rules.moves_follow_the_shaft(before, after, private_rows.read_as),
    )
    proved require moves_follow_the_shaft

    actions_are_picked = tx.keeps_rule(
      "the rope moves only on a majority, or on a leading pick after 20 seconds",
      descent_rules.actions_are_picked(before, after, user_id, tx.now, private_rows.read_as),
    )
    proved require actions_are_picked

    signals_keep_their_time = tx.keeps_rule(
      "a signal has the time at which it was sent",
      descent_rules.signals_keep_their_time(before, after, tx.now, private_rows.read_as),
    )
    proved require signals_keep_their_time

    departures_restart_the_wait = tx.keeps_rule(
      "a departure drops the picks and starts the wait again, and nothing else restarts it",
      descent_rules.departures_restart_the_wait(before, after, tx.now, private_rows.read_as),
    )
    proved require departures_restart_the_wait

    only_unfinished_go_on = tx.keeps_rule(
      "a descent that has ended doesn't go on",
      descent_rules.only_unfinished_go_on(before, after, private_rows.read_as),
    )
    proved require only_unfinished_go_on

    logbook_waits_for_the_end = tx.keeps_rule(
      "a descent goes in the logbook only when it ends",
      descent_rules.logbook_waits_for_the_end(before, after),
    )
    proved require logbook_waits_for_the_end

    entries_are_true = tx.keeps_rule(
      "a logbook entry is the descent that was under way, with its code and its people",
      descent_rules.entries_are_true(before, after, tx.now, private_rows.read_as),
    )
    proved require entries_are_true

    logbook_is_fixed =
      tx.keeps_rule("nobody rewrites the logbook", descent_rules.logbook_is_fixed(before, after))
    proved require logbook_is_fixed

    // ---- expedition_rules.stet

    only_host_starts_or_abandons = tx.keeps_rule(
      "only the host starts or abandons an expedition, and only in camp",
      expedition_rules.only_host_starts_or_abandons(before, after, user_id),
    )
    proved require only_host_starts_or_abandons

    best_never_falls =
      tx.keeps_rule("a party's best never falls", expedition_rules.best_never_falls(before, after))
    proved require best_never_falls

    only_started_or_abandoned = tx.keeps_rule(
      "in camp, an expedition is only abandoned, or started afresh once the last is over",
      expedition_rules.only_started_or_abandoned(before, after),
    )
    proved require only_started_or_abandoned

    cave_is_not_chosen = tx.keeps_rule(
      "nobody chooses the cave during an expedition",
      expedition_rules.cave_is_not_chosen(before, after),
    )
    proved require cave_is_not_chosen

    descents_are_legs = tx.keeps_rule(
      "on an expedition every descent is the leg that has come up, and otherwise none is a leg",
      expedition_rules.descents_are_legs(before, after, private_rows.read_as),
    )
    proved require descents_are_legs

    legs_are_scored = tx.keeps_rule(
      "a leg that ends earns its stars and brings up the next, and no other descent does",
      expedition_rules.legs_are_scored(before, after, private_rows.read_as),
    )
    proved require legs_are_scored

    explorers_take_turns = tx.keeps_rule(
      "a leg doesn't begin with whoever explored the one before it",
      expedition_rules.explorers_take_turns(before, after),
    )
    proved require explorers_take_turns
  }
}
