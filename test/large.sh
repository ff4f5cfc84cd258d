#!/bin/sh
# Runs shows that are far larger than any party's. The first has an arch with the most bulbs that a
# reply can report, then 20,000 tables, and 100 cues that each change only the two ends of the chain.
set -eu

awk 'BEGIN {
  print "fixture arch 00000000 grb 65535 pixels" > "plan"
  print "03 02 01 ffff 00000000" > "reply"
  for (i = 1; i <= 20000; i++) {
    printf "fixture table%d %08x bgr 4 solid\n", i, i > "plan"
    printf "05 01 0004 %08x\n", i > "reply"
  }
  print "ff" > "reply"
  for (i = 1; i <= 100; i++) {
    printf "cue %d\nset all #f4a6c0\nset arch #0000%02x off\nset table20000 #0000%02x\n", i, i, i > "cues"
  }
}'

"$PROGRAM" list reply | tail -n 1 | grep -q 'light20001  00004e20'
"$PROGRAM" check plan reply | grep -q '20,\?001 fixtures'
"$PROGRAM" encode plan reply cues -o show
head -n 1 show | grep -q '^// made for: 00000000 grb 65535, 00000001 bgr 4, .*, 00004e20 bgr 4$'

# The 19,999 tables between the ends take 78 counts of 255, and one of 109.
tail -n 2 show | grep -q ' 00 00 64\( ff\)\{78\} 6d 00 64 00 00  // cue 100$'

"$PROGRAM" preview plan reply show --hops | tail -n 20001 > last
grep -q 'arch  *pixels  set  *#000064 off, repeating$' last
grep -q 'table20000  solid   set  *#000064$' last
test "$(grep -c 'skipped  #f4a6c0$' last)" = 19999

# After a change to white, the arch has to borrow pixels for its look, and each table solid.
printf 'mode all white\ncue candles\n' >> cues
"$PROGRAM" encode plan reply cues --only candles -o jump
"$PROGRAM" preview plan reply jump > jumped
grep -q 'arch  *pixels  set  *#000064 off, repeating$' jumped
test "$(grep -c 'solid   set  #f4a6c0$' jumped)" = 19999
test "$(tail -n 20001 jumped | grep -c 'white  now takes 1 byte$')" = 20001

# Each of 100 cues dims every bulb, until rounding holds them at 5 or below.
awk 'BEGIN {
  print "cue full\nset all #ffb300\nset arch #ffb300 #000003"
  for (i = 1; i <= 100; i++) printf "cue %d\ndim all 90%%\n", i
}' > fade
"$PROGRAM" encode plan reply fade --only 1 | "$PROGRAM" preview plan reply /dev/stdin > faded
grep -q 'arch  *pixels  set  *#e6a100 #000003, repeating$' faded
test "$(grep -c 'solid   set  #e6a100$' faded)" = 20000
"$PROGRAM" encode plan reply fade --only 100 | "$PROGRAM" preview plan reply /dev/stdin > faded
grep -q 'arch  *pixels  set  *#050500 #000003, repeating$' faded
test "$(grep -c 'solid   set  #050500$' faded)" = 20000

# Once the farthest table is replaced, the show is out of date.
sed 's/00004e20/00004e21/' plan > new_plan
sed 's/00004e20/00004e21/' reply > new_reply
code=0
"$PROGRAM" preview new_plan new_reply show 2> err || code=$?
test "$code" = 1
grep -q 'position 20001, after table19999: the show was made for 00004e20 bgr 4' err

# A long show: each of 70,000 cues is saved and previewed, in order.
echo 'fixture cake 00000001 rgb 1 solid' > plan
echo '03 00 01 0001 00000001 ff' > reply
awk 'BEGIN {
  print "Setup on line 2: opening modes\n  cake  solid  now takes 3 bytes" > "expected"
  for (i = 1; i <= 70000; i++) {
    printf "cue %d\nset cake #%06x\n", i, i > "cues"
    printf "\nFrame on line %d: cue %d\n  cake  solid  set  #%06x\n", i + 2, i, i > "expected"
  }
}'

"$PROGRAM" encode plan reply cues -o show
test "$(tail -n 1 show)" = '// end of show: 70001 messages'
"$PROGRAM" preview plan reply show > previewed
cmp expected previewed

# Everything below a late cue is the whole show's.
"$PROGRAM" encode plan reply cues --from @131999 -o jump
test "$(sed -n 3p jump)" = '01 00 01 01 d0  // cue 66000'
sed '1,66002d;$d' show > expected
sed '1,3d;$d' jump | cmp expected -

# If all 70,000 cues have one name, every one is offered.
sed 's/^cue .*/cue dance/' cues > dances
code=0
"$PROGRAM" encode plan reply dances --from dance 2> err || code=$?
test "$code" = 2
test "$(tr ' ' '\n' < err | grep -c '^@[0-9]*$')" = 70000

# A file that's one line of 64 GB is refused without reading it all. It takes no room on the disk.
dd if=/dev/null of=image bs=1048576 seek=65536 2> /dev/null
code=0
timeout 10 "$PROGRAM" encode plan reply cues --only 1 -o image 2> err || code=$?
rm image
test "$code" = 2
grep -q "image isn't a show" err
