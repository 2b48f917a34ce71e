stet 55 sha384:26ddffcae810c9e652173bd82c143449b901fbec22662ef3d37be99e9c436ea6b13803723d2f2c6d0cbd96cded67af8a

// All that this program may access. If its code needs more, stet check says what to add.
limits src/main.stet
  may listen on ($HOST or 127.0.0.1):($PORT or 8080)
  may read $BACKUP_SENT
  // `including` lets an operator link a subfolder to another disk, which they name in MORE_DATA.
  may edit ($DATA or data) including $MORE_DATA
  nobody may use saved_state.Tx.skip_proof
  // The claim on the join code in main.stet doesn't cover these other ways to make an account.
  nobody may use members.add_account, members.add_admin_from_env, members.add_admin_from_env_with
  nobody may use members.sign_up_as_guest, members.sign_up_with_identity
  only src/access may use settings.Secret.expose
  // Campaigns are only read for the replies in replies.stet.
  only src/replies may use src/campaigns.Campaigns.list, src/campaigns.Campaigns.list_branches
  only src/replies may use src/replay_set.stet
  only src/replies, src/replay_set may use src/campaigns.Campaigns.get
  only src/replies, src/replay_set may use src/campaigns.Campaigns.coverage
  only src/replay_set may use src/campaigns.Campaigns.saved_inputs
  only src/replay_set may use src/campaigns.Campaigns.count_left_out
  // The exception is an auditor's correction, which starts from the settings as they are.
  only src/campaign_routes may use src/campaigns.Campaigns.settings
  // This counts across engagements, so it mustn't reach a reply.
  only src/compaction may use src/campaigns.Campaigns.count_batches
