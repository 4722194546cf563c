stet 55 sha384:26ddffcae810c9e652173bd82c143449b901fbec22662ef3d37be99e9c436ea6b13803723d2f2c6d0cbd96cded67af8a

// All that this program may access. If its code needs more, stet check says what to add.
limits src/main.stet
  // A marker above TREE can put all of it in a finished shipment, and a link can lead anywhere.
  may read anything
  // The history says where the records are, and it can't count as a config, since MASTERS may be
  // inside TREE. So the claims in src/main.stet say which folders are opened to edit.
  may edit anything
  only src/tree, src/records may use io.Folder.open_to_edit
  only src/swapping may use io.Folder.stage_with, io.Folder.rename, io.Folder.swap, io.Folder.remove
