// A saved game, and a number that's given to a friend, only work while each district stays as it
// was first published. So if one of these tests fails, mend the code and not the test.
import codec
import sha256 { Sha256 }
import ./rules/samples { lettering }
import ./words

// All that a player could notice of a district, apart from the bends in its lanes. Each place has
// a line, and each lane has its direction, its length, where it goes and the arm that belongs
// there.
fn written_out(district: District) -> List<Text> {
  places = List.filled_by(district.land.sites.size, place => {
    site = district.land.sites[place]
    arms = lettering(district.posts.signage.arms[place])
    lanes = List.filled_by(site.exit_count, exit => {
      lane = district.land.exits[place][exit]
      "{words.compass(site.bearing(exit))} {lane.miles} to {lane.to} [{arms[exit]}]"
    })

    name = district.names.get(place) else "turned {district.posts.turns[place]}"
    "{place} {name}: {lanes.join(", ")}"
  })

  stops = district.round.map(stop => "{stop}").join(" ")
  places + ["She starts from {district.start.place}, and he calls at {stops}."]
}

test "the seventh ramble is as it was published" {
  expect written_out(District(:ramble, 7)) == [
    "0 turned 2: east 2 to 6 [12:? 11:8], south 3 to 5 [10:6 14:15], west 4 to 2 [], north 6 to 1 [8:8]",
    "1 turned 0: south-east 6 to 0 [10:12 12:13], west 3 to 3 [9:5], north 2 to 8 [8:2]",
    "2 turned 2: east 4 to 0 [10:10 12:?], south 6 to 4 [14:13 13:15], north-west 5 to 3 [9:? 8:10]",
    "3 turned 2: east 3 to 1 [8:5], south 5 to 2 [14:18 13:20], north-west 2 to 9 [9:2]",
    "4 turned 2: east 5 to 5 [10:8 12:15], south-west 4 to 7 [14:? 13:?], north 6 to 2 [9:13]",
    "5 turned 0: east 3 to 10 [10:3], south-west 5 to 4 [14:12 13:14], north 3 to 0 [12:10 8:?]",
    "6 turned 0: east 5 to 12 [12:5], south-west 2 to 0 [10:8 8:10], north 6 to 11 [11:6]",
    "7 turned 2: north-east 4 to 4 [10:12 9:?], south 3 to 14 [14:3], west 5 to 13 [13:5]",
    "8 Wendle: south 2 to 1 []",
    "9 Bramley: south 2 to 3 []",
    "10 Yarnton: west 3 to 5 []",
    "11 Pluckley: south 6 to 6 []",
    "12 Lydden: west 5 to 6 []",
    "13 Ashby: east 5 to 7 []",
    "14 Marden: north-west 3 to 7 []",
    "She starts from 10, and he calls at 9 13 10 8 12.",
  ]
}

fn fingerprint(outing: Outing) -> Text {
  var hash = Sha256()
  for number in 1..=999 { hash.add(written_out(District(outing, number)).join("\n")) }

  codec.hex(hash.digest()[..8])
}

test "every district is as it was published" {
  set_time_limit(120s)
  (outing, published) = each(
    (Outing.stroll, "fca6e5a91ca90877"),
    (Outing.ramble, "fafaf7bcd6f01c5c"),
    (Outing.trek, "f1042c4193da28a9"),
    (Outing.expedition, "7126404423848943"),
  )
  expect fingerprint(outing) == published
}
