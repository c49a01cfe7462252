stet 55 sha384:26ddffcae810c9e652173bd82c143449b901fbec22662ef3d37be99e9c436ea6b13803723d2f2c6d0cbd96cded67af8a

// A folder with an entry can import only std, its own files and other folders that have entries.
// src/storage.stet is in none of them, which is what bars src/query from importing it.
folder src/matching trusted
folder src/registry trusted
folder src/query trusted

// All that this program may access. If its code needs more, stet check says what to add.
limits src/main.stet
  may edit $FRAMECHECK_DATA, data
  only src/storage may use files
  only src/storage may use src/registry/hidden_number.HiddenNumber.expose
  only src/main may use Console, Stdout
  only src/main may use Log
