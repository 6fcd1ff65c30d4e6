// The one way in which two kinds of scan share what there is: one kind goes first, but leaves the
// other one scan in four.

// How many scans go ahead of each one of the other kind.
pub const most_ahead = 3

type Ahead = Int where 0 <= it <= most_ahead

// The share of the kind that goes second. `ahead` is how many have gone ahead since its last scan.
pub type Share { pub readonly ahead: Ahead = 0 }

pub fn Share.new() -> Share { Share {} }

pub fn Share.is_due(self) -> Bool { @ahead == most_ahead }

// Notes a scan of the kind that goes first. A share that goes unused doesn't add up.
pub fn Share.give_way(edit self) { @ahead = min(@ahead + 1, most_ahead) }

// Notes a scan of its own kind.
pub fn Share.use(edit self) { @ahead = 0 }

test "a share is due after three others, and only once however long it has waited" {
  var share = Share()
  for count in 0..each(3, 9) {
    expect share.is_due() == (count >= 3)
    share.give_way()
  }

  expect share.is_due()
  share.use()
  expect not share.is_due()
}
