stet 55 sha384:26ddffcae810c9e652173bd82c143449b901fbec22662ef3d37be99e9c436ea6b13803723d2f2c6d0cbd96cded67af8a

// All that this program may access. If its code needs more, stet check says what to add.
limits src/main.stet
  may listen on ($HOST or 127.0.0.1):($PORT or 8080)
  may connect to $DATABASE_URL

  // A table is declared by the one module that writes it.
  only src/access, src/corrections, src/log, src/store, src/teams may use server/tables
  nobody may use db.unchecked

  // A route can't build an incident, and so get round the claims on its changes.
  only src/incident, src/store may use src/incident.Incident.of
