stet 55 sha384:26ddffcae810c9e652173bd82c143449b901fbec22662ef3d37be99e9c436ea6b13803723d2f2c6d0cbd96cded67af8a

// All that this program may access. If its code needs more, stet check says what to add.
limits src/main.stet
  may read $--mark
  may edit $--out, .

  // No module that makes a page can read the clock or fresh random numbers, so a seed repeats its
  // pages. Saving needs both for the folder's lock, but it's only given pages that are finished.
  only src/main, src/saving may use ports
  only src/saving may use files except files.read
