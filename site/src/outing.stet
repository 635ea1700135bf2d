// The four sizes of district, and all that sets them apart. A change to any figure here would
// change the games that people have saved.
import json { Json }
import ./rules/evidence { Sort }

// The gale turns `gusts` posts, or one more. `lichen` is the chance that it tries to grow over each
// figure.
pub table Outing | junctions: Int | villages: Int | gusts: Int | lichen: F64 | going: Going {
  stroll         | 4              | 5             | 2          | 0.0         | :gentle
  ramble         | 8              | 7             | 4          | 0.25        | :steady
  trek           | 12             | 8             | 7          | 0.55        | :steady
  expedition     | 12             | 8             | 7          | 0.55        | :rough
}

pub Outing is Json

// How hard the posts are to work out.
// - `starts_turned`: her first post is always turned, to show how the game goes.
// - `all_clued`: every post has a clue. Otherwise any evidence may settle it.
// - `smothered`: how many posts lichen is made to cover whole.
// - `hard_sorts`: at least two posts are of each of these sorts, and one of each is turned.
pub table Going | starts_turned: Bool | all_clued: Bool | smothered: Int | hard_sorts: List<Sort> {
  gentle        | true                | true            | 0              | []
  steady        | false               | true            | 0              | []
  rough         | false               | false           | 2              | [:route, :neither]
}

pub fn Outing.title(self) -> Str {
  match self {
    :stroll => "A stroll"
    :ramble => "A ramble"
    :trek => "A trek"
    :expedition => "An expedition"
  }
}
