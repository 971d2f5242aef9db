stet 55 sha384:26ddffcae810c9e652173bd82c143449b901fbec22662ef3d37be99e9c436ea6b13803723d2f2c6d0cbd96cded67af8a

// All that this program may access. If its code needs more, stet check says what to add.
limits src/main.stet
  may listen on ($HOST or 127.0.0.1):($PORT or 8080)
  may read $BACKUP_SENT
  // `including` lets an operator link a subfolder to another disk, which they name in MORE_DATA.
  may edit ($DATA or data) including $MORE_DATA
  // Every route's change is proved to keep the rules in src/state.stet.
  nobody may use saved_state.Tx.skip_proof
  // An account is made only by a join or at start-up, and nobody can edit another's.
  only src/operator may use members.add_admin_from_env, members.add_admin_from_env_with
  only src/accounts may use members.sign_up_and_log_in, members.add_account
  nobody may use members.sign_up, members.sign_up_by_name, members.as_staff
  // The one exception is that start-up takes the role from earlier operators.
  only src/operator may use members.allowed_by_app, members.set_role
  nobody may use members.set_password, members.set_name, members.disable, members.remove_account
