# Reviews

## 2027-01-09, at f1cf925

One small bug, in how the map is drawn. I found no wrong figure, hint, chalk or verdict.

### What I tried

All of it was on the built page in Chromium, with no real phone or screen reader.

- A script played 296 districts, of all four sizes, knowing only what the page shows. It made its own
  map, and checked the paint, the chalk, the lane that each hint names, Walk there's miles, the posts
  that were blamed, the carrier's log and the totals. It won each one, and then reloaded.
- Two windows on one game: a move during the other's walk, round or New district dialog, coming back by
  the Back button, and 634 random clicks and keys while the animations ran.
- Saves that are empty, cut short, out of range or have impossible moves, and one of 10,000 moves.
  Storage that's full or refused, where the page says that it can't save. A browser that's killed.
- Double clicks, a held Enter, Caps Lock and modifier keys, odd district numbers, taps on a zoomed
  map, and small screens either way up.
- The maps with the shortest lanes and the most crowded last stops, picked from all 3,996 districts.

### Bug

1. **The ring that marks her on the map can hide a short lane's mileage.** It's minor, since the lane's
   card still has the figure.
   - *Input:* in trek 56, walk every lane, and go back to Post A. Expedition 852 does the same.
   - *Right answer:* the map shows a 1 on the lane north of Post A (south, in expedition 852). README.md
     says that each road on the map has to show its own mileage, and she adds up routes from it.
   - *What it did:* the red ring runs through the middle of the red 1, which then looks like a stalk on
     the ring and not a figure. Zooming doesn't part them.

### For the owner to decide

README.md names each of these gaps, and I tried them.

1. **Chalk is left out where the ticket asks for it.** In trek 11, walk east and south-east, and press
   Looks right. She has been to Marden, and Walk there takes 11 miles, but Marden keeps its lichen,
   since there's a shorter way that she hasn't walked. In the script's games, that held back about one
   in five of the figures that the ticket would chalk. Chalking them would break the brief's rule that
   mileages are shortest distances.
2. **So chalk can tell her that a post is wrong,** though the ticket wants it never to. In expedition 1,
   walk east, west and north, and press Looks right. Ripple's chalked 10 is on the north arm. Chalk only
   comes for a shortest way, and her only way is south, so she knows that the post is turned. Hint says
   that it can't settle this post, and no hint is counted. This way she can skip ruling out.
3. **A killed browser loses moves, and says nothing.** In trek 2, I walked 20 lanes in 20 seconds and
   killed Chromium. The game had 10 posts found, and opened again with 1.
4. **On a crowded map, the cart can seem to be at the wrong village.** Win trek 776. The round ends at
   Elstow, but the cart is as near to Yarnton's house, and stands against Yarnton's name. In
   expedition 70 it ends at Oakley, and touches Sandon's name. By estimated widths, only four
   districts' rounds end with the cart on a name.

## 2027-01-09, at bf8a41d

A second look, where the review above didn't go. One bug can lose a game, and three smaller ones are
in what's shown or chosen. I found none in the rules. The bug and the four questions above still stand,
as the code hasn't changed.

### What I tried

The page was the released build, in Chromium, with no real phone or screen reader.

- Giving up a game, and then getting it back, in short windows and by the keyboard.
- 220 window sizes, at a post and after a win, with the browser's font size at 16, 20 and 24. Dark
  mode, forced colours, the names that a screen reader is given, and taps and a swipe on the map.
- The scenery of all 3,996 districts, from each place that she can stand. No hedge, tree or house
  hides a post or stands in a lane.
- record.tests as JavaScript, which makes the same 3,996 districts as the native code.
- 160 rounds that go wrong, with all four kinds of mishap, and one of the longest rounds in real time.
- Maps that are only partly walked, and Tab on a zoomed map.

### Bugs

1. **In a short window, a game can be given up with its warning out of sight.**
   - *Input:* in a window of 390 by 664, play trek 2, walk north and press Looks right. Press New
     district, change the number to 7, and press Enter in that field. The same happens at 360 by 640,
     844 by 390 and 1280 by 560.
   - *Right answer:* she sees "This gives up the district that you're in." before the game goes.
     Nothing else says that only one game is kept, and game.tests has it that a saved move stays saved
     "unless she's warned".
   - *What it did:* the warning's words were below the dialog's bottom edge throughout. Trek 7 replaced
     the game, and choosing trek 2 again can only start it afresh. I lost a fully walked and mended
     trek the same way.
2. **With large text in a small window, a card shows a wrong figure, and the map can't be read.**
   - *Input:* set Chromium's font size to 24, which is "Very large". Open stroll 337 at 900 by 660.
   - *Right answer:* the east card has Elstow 9 and Nettlebed 11, as it does at the usual size, and
     the post and the map can be read.
   - *What it did:* the next card covers the figures, so it reads "ELSTOW" and "NETTLEBED1". On the
     post, the Walk button covers the 11, and the upper arms are cut off. The map is a speck, and the
     page doesn't scroll to make room. At 1024 by 650 the figures are back, but the map is no larger.
3. **On the widest maps, the lanes that she hasn't walked all but vanish.**
   - *Input:* in expedition 562, walk north-east, east, west, south, west, south-west, south, west,
     west, south-west and west.
   - *Right answer:* the map shows her nine unwalked lanes as dotted stubs, as it does on smaller maps.
     She has four posts still to find down them.
   - *What it did:* each is a nick of a pixel or two on a post's rim, so the map looks finished. The
     notebook still has them. By their scale, expeditions 317, 824 and 938 are nearly as bad, and most
     other treks and expeditions end up with two dots for a stub.
4. **In New district, the arrow keys start from the wrong size.**
   - *Input:* in a trek, press New district, which has "A trek" chosen, and press the down arrow.
   - *Right answer:* "An expedition", which is the next one down.
   - *What it did:* it chose "A ramble". The dialog opens with the focus on "A stroll".

### For the owner to decide

1. **Should a game that's given up be kept?** Even in a tall window, pressing Enter twice on New
   district, 80 milliseconds apart, replaces the game with a random district. There's no way back.
2. **Should a zoomed map follow the focus?** Tab goes to places that are outside the frame, and the map
   stays where it is, so nothing shows which place Enter would open.
