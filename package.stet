stet 55 sha384:26ddffcae810c9e652173bd82c143449b901fbec22662ef3d37be99e9c436ea6b13803723d2f2c6d0cbd96cded67af8a

// All that this program may access. If its code needs more, stet check says what to add.
limits src/main.stet
  may listen on ($HOST or 127.0.0.1):($PORT or 8080)
  may read $BACKUP_SENT
  // `including` lets an operator link a subfolder to another disk, which they name in MORE_DATA.
  may edit ($DATA or data) including $MORE_DATA
  nobody may use saved_state.Tx.skip_proof
  // Paths, admission and reports are secrets. src/privacy.stet proves that messaging keeps them.
  only src/bounds, src/messaging, src/moderation, src/state may use src/trust.stet except src/trust.Trust.end_times, src/trust.ReservationIndexes.add_keys
  only src/messaging, src/state may use src/conversations.Conversations.has_reported
  only src/state may use src/conversations.Conversations.is_admitted
  only src/moderation may use src/conversations.Conversations.is_reported_by_recipient
  only src/moderation may use src/shortages.Shortages.worst, src/shortages.Shortages.worst_of
  // So is a block, even from moderators.
  only src/blocking, src/friends, src/state may use src/blocks.Blocks.has, src/blocks.Blocks.all_changed
  only src/state may use src/conversations.Conversations.is_in_blocked
  // A search's time would show its path, so src/planning.stet runs every one.
  only src/planning may use src/messaging.plan_for, src/messaging.limited_plan_for
  // A route reads through accounts.read_as, which refuses a token that has ended meanwhile.
  only src/accounts, src/planning may use saved_state.Database.state, saved_state.Database.read
  // A removed moderator stays shut out, with their role and their name.
  only src/accounts may use members.allowed_by_app
  only src/main may use src/accounts.remove_moderator
  nobody may use members.enable, members.set_role, members.set_name, members.remove_account
