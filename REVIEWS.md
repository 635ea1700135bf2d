# Reviews

## 2027-01-09, at f1cf925

One small bug, in how the map is drawn. I found no wrong figure, hint, chalk or verdict.

### What I tried

All of it was on the built page in Chromium, with no real phone or screen reader.

- A script played 296 districts, of all four sizes, knowing only what the page shows. It made its own
  map, and checked the paint, the chalk, the lane that each hint names, Walk there's miles, the posts
  that were blamed, the carrier's log and the totals. It won each one, and then reloaded.
- Two windows on one game: a move during the other's walk, round or New district dialog, coming back by
  the Back button, and 634 random clicks and keys while the animations ran.
- Saves that are empty, cut short, out of range or have impossible moves, and one of 10,000 moves.
  Storage that's full or refused, where the page says that it can't save. A browser that's killed.
- Double clicks, a held Enter, Caps Lock and modifier keys, odd district numbers, taps on a zoomed
  map, and small screens either way up.
- The maps with the shortest lanes and the most crowded last stops, picked from all 3,996 districts.

### Bug

1. **The ring that marks her on the map can hide a short lane's mileage.** It's minor, since the lane's
   card still has the figure.
   - *Input:* in trek 56, walk every lane, and go back to Post A. Expedition 852 does the same.
   - *Right answer:* the map shows a 1 on the lane north of Post A (south, in expedition 852). README.md
     says that each road on the map has to show its own mileage, and she adds up routes from it.
   - *What it did:* the red ring runs through the middle of the red 1, which then looks like a stalk on
     the ring and not a figure. Zooming doesn't part them.

### For the owner to decide

README.md names each of these gaps, and I tried them.

1. **Chalk is left out where the ticket asks for it.** In trek 11, walk east and south-east, and press
   Looks right. She has been to Marden, and Walk there takes 11 miles, but Marden keeps its lichen,
   since there's a shorter way that she hasn't walked. In the script's games, that held back about one
   in five of the figures that the ticket would chalk. Chalking them would break the brief's rule that
   mileages are shortest distances.
2. **So chalk can tell her that a post is wrong,** though the ticket wants it never to. In expedition 1,
   walk east, west and north, and press Looks right. Ripple's chalked 10 is on the north arm. Chalk only
   comes for a shortest way, and her only way is south, so she knows that the post is turned. Hint says
   that it can't settle this post, and no hint is counted. This way she can skip ruling out.
3. **A killed browser loses moves, and says nothing.** In trek 2, I walked 20 lanes in 20 seconds and
   killed Chromium. The game had 10 posts found, and opened again with 1.
4. **On a crowded map, the cart can seem to be at the wrong village.** Win trek 776. The round ends at
   Elstow, but the cart is as near to Yarnton's house, and stands against Yarnton's name. In
   expedition 70 it ends at Oakley, and touches Sandon's name. By estimated widths, only four
   districts' rounds end with the cart on a name.
