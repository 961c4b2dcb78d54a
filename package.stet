stet 55 sha384:26ddffcae810c9e652173bd82c143449b901fbec22662ef3d37be99e9c436ea6b13803723d2f2c6d0cbd96cded67af8a

// All that this program may access. If its code needs more, stet check says what to add.
limits src/main.stet
  may listen on ($HOST or 127.0.0.1):($PORT or 8080)
  may read $BACKUP_SENT
  // `including` lets an operator link a subfolder to another disk, which they name in MORE_DATA.
  may edit ($DATA or data) including $MORE_DATA
  // The proofs of `State.rules` leave out any change that calls this.
  nobody may use saved_state.Tx.skip_proof
  // Whoever can give a role can make an engineer.
  only src/accounts may use members.set_role, members.Members.any_by_name
  // main.stet's claim about new names doesn't cover these ways to get one.
  nobody may use members.sign_up, members.sign_up_by_name, members.add_account
  nobody may use members.change_name, members.set_name
  // With this, an admin could dismiss a later one.
  nobody may use members.allowed_by_app
  // With these, one person could act as another, and remove their posts.
  nobody may use members.set_password, saved_state.Tx.act_for
