stet 55 sha384:26ddffcae810c9e652173bd82c143449b901fbec22662ef3d37be99e9c436ea6b13803723d2f2c6d0cbd96cded67af8a

// All that this program may access. If its code needs more, stet check says what to add.
limits src/main.stet
  // A rescue file goes beside the workbook, in whatever folder that is, and no entry can say that.
  // So these lines limit which code uses files, and keep data from choosing a path.
  may edit anything
  only src/storage, src/rescue, src/comparison_file may use files
  only src/comparison_file may use file_details.resolve_link
  nobody may use other opt-outs
