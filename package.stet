stet 55 sha384:26ddffcae810c9e652173bd82c143449b901fbec22662ef3d37be99e9c436ea6b13803723d2f2c6d0cbd96cded67af8a

// All that this program may access. If its code needs more, stet check says what to add.
limits src/main.stet
  may listen on $--listen, ./panel.sock, $--socket
  may read $BACKUP_SENT
  may edit $--data, data
  may connect to ./panel.sock, $--socket

  // Remote callers can't reach what's on the panel.
  only src/panel may use src/heater.Heater.press_reset
  only src/panel may use src/heater.Heater.set_minimum
  only src/panel may use src/heater.Heater.repair
  only src/panel may use src/heater.Heater.damage
  only src/main may use src/panel.stet

  // Nor can they get a new heater, which would have no alarms and the first minimum.
  only src/state may use src/heater.Heater.new, src/state.State.new

  // Every change goes through the clock, so that none comes before time that was missed.
  only src/pace may use saved_state.Database.change

  // No change is let off the proof that bookings keep to their times.
  nobody may use saved_state.Tx.skip_proof
