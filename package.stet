stet 55 sha384:26ddffcae810c9e652173bd82c143449b901fbec22662ef3d37be99e9c436ea6b13803723d2f2c6d0cbd96cded67af8a

// All that this program may access. If its code needs more, stet check says what to add.
limits src/main.stet
  may read $--config, $--board
  // A limit can't name an option as an argument, so src/main.stet claims that this is the launcher.
  may run /usr/bin/nice -n 0 -- *
  only src/processes, src/orphans may use programs except Exec.standard_stream
  only src/processes may use exec.any_command
  only src/logbook may use Exec.standard_stream
