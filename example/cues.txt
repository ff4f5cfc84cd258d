color blush  #f4a6c0
color rose   #e0457b
color gold   #ffb300
color candle #404040

cue guests arrive
  set all    blush
  set cake   candle

cue entrance
  set arch   gold
  set tables blush   // They're blush already, so they're skipped.
  set honor  gold

// From here on, these take a color for each bulb.
mode arch   pixels
mode honor  pixels

cue waltz
  set arch   rose blush gold
  set honor  gold rose

cue toast
  set table3 gold

mode cake solid

cue cake
  set all    off
  set cake   rose
