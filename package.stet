stet 56 sha384:658c0ceddce032c2ec93ad0d6c2df790ca35b82e3f3ce2910de0543e517042ed50e513aa28f6096ac7d51be6bb79e9c1

// All that this program may access. If its code needs more, stet check says what to add.
limits src/main.stet
  may listen on ($HOST or 127.0.0.1):($PORT or 8080)
  may connect to $SMTP
  may read $BACKUP_SENT
  // `including` lets an operator link a subfolder to another disk, which they name in MORE_DATA.
  may edit ($DATA or data) including $MORE_DATA

  // Each of these is a way to act or sign in as a household, and so to read and alter its ratings
  // without breaking a rule.
  nobody may use saved_state.Tx.act_for
  nobody may use members.set_name
  nobody may use members.set_password
  nobody may use password_reset.invite_by_hand
  nobody may use password_reset.send_codes

  // This would let a route off the proof that a closed night's averages never change.
  nobody may use saved_state.Tx.skip_proof

// The sites that the page may load from or send to. It checks each address against this as it runs (stet doc NEEDS, Pages).
limits site
  may connect to self

ui site/
shared share/  // Both the server and the page may import these files, so anyone can read them.
