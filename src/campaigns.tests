import ./room { Room }

// Counts every campaign as having room for inputs that list just this many more branches, within
// the usual limit. If `room` is negative, they're that far past it.
pub fn leave_room(edit tables: Campaigns, room: Int) {
  for key in tables.campaigns.all().keys() {
    _ = tables.campaigns.update(key, row => { row.saved_reach = Room.usual.max_reach - room })
  }
}

pub fn forget_tallies(edit tables: Campaigns) {
  for key in tables.campaigns.all().keys() {
    _ = tables.campaigns.update(key, row => {
      row.tally = none
      for edit strategy in row.strategies { strategy.tally = none }
    })
  }
}
