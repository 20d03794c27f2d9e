stet 55 sha384:26ddffcae810c9e652173bd82c143449b901fbec22662ef3d37be99e9c436ea6b13803723d2f2c6d0cbd96cded67af8a

// All that this program may access. If its code needs more, stet check says what to add.
limits src/main.stet
  may run nothing
  // FILE.lock is beside the journal, in whatever folder that is, and no narrower line allows it.
  may edit anything
  only src/journal_file may use files except files.read
  only src/journal_file, src/main may use files.read  // Standard input may be a file.
