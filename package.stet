stet 55 sha384:26ddffcae810c9e652173bd82c143449b901fbec22662ef3d37be99e9c436ea6b13803723d2f2c6d0cbd96cded67af8a

// All that this program may access. If its code needs more, stet check says what to add.
limits src/main.stet
  may read $1, each $--after
  may edit $2
  may connect to $CHICAGO_IMAGES_URL, $CHICAGO_URL, $CLEVELAND_IMAGES_URL, $CLEVELAND_URL, api.artic.edu:443, openaccess-api.clevelandart.org:443, openaccess-cdn.clevelandart.org:443, www.artic.edu:443
  only src/main, src/output may use files
