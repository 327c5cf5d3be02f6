stet 55 sha384:26ddffcae810c9e652173bd82c143449b901fbec22662ef3d37be99e9c436ea6b13803723d2f2c6d0cbd96cded67af8a

// All that this program may access. If its code needs more, stet check says what to add.
limits src/main.stet
  may listen on ($HOST or 127.0.0.1):($PORT or 8080)
  may read $BACKUP_SENT
  // `including` lets an operator link a subfolder to another disk, which they name in MORE_DATA.
  may edit ($DATA or data) including $MORE_DATA
  nobody may use saved_state.Tx.skip_proof
  // Routes save through src/saving, apart from the admin's, whose keys the library never limits.
  only src/saving, src/accounts may use saved_state.Database.write
  // By itself this lets a change add only about 2 KB, so use `saving.write_even_if_full`.
  // The library calls it for the accounts, and for main's jobs.
  only src/saving, src/accounts, src/main may use saved_state.Tx.allow_when_full
  // A batch knows its submitter by name, so a name has to stay with its user.
  nobody may use members.set_name, members.change_name, members.remove_account, members.delete_account
