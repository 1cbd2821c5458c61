// The stored data, and the rules that every change to it has to pass.
import server/saved_state { Tx }
import server/store
import ./conversations { Conversations }
import ./friends { Friends }

// Each part keeps its tables private to its own module. They name members by id.
pub type State {
  pub friends: Friends = Friends(),
  pub conversations: Conversations = Conversations(),
}

pub State is store.Tables

pub const database = saved_state.Database<State>.new()

pub State is saved_state.Stored {
  keeps_members = true

  // This runs after every change, whichever route or job made it. If a rule is broken, nothing is
  // saved.
  fn rules(before: State, after: State, edit tx: Tx) {
    State { friends, conversations } = after  // A new part won't compile until it's listed here.

    has_consent = friends.has_consent(before.friends, tx.user_id)
    tx.guard_rule("a friendship needs both members to ask", has_consent)

    true_authors = conversations.has_true_authors(before.conversations, tx.user_id)
    tx.guard_rule("nobody writes in another's name", true_authors)

    one_message = conversations.waits_for_acceptance(before.conversations, friends, tx.user_id)
    tx.guard_rule("a stranger gets one message until it's accepted", one_message)
  }
}
