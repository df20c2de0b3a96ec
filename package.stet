stet 55 sha384:26ddffcae810c9e652173bd82c143449b901fbec22662ef3d37be99e9c436ea6b13803723d2f2c6d0cbd96cded67af8a

// The layers. Each can import only the libraries and the other layers, and never in a cycle.
folder src/datum trusted
folder src/fitting trusted
folder src/formats trusted

// All that this program may access. If its code needs more, stet check says what to add.
limits src/main.stet
  // Links to an output may be anywhere, and have to be followed one at a time, as README.md
  // explains. By the claims in src/main.stet, only the arguments' contents are read.
  may read anything
  may edit $--out, $--residuals
  only src/files/ may use files
  only src/files/destination may use system.any_path
  nobody may use other opt-outs
