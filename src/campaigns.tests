// Steps for scenes, which edit the saved campaigns as no route can. They're here because the tables
// are private to this module.
import server/rules
import server/scenarios { kill, start }
import ./room { Room }
import ./state { database }

// Makes every campaign nearly full, without sending millions of branches. New inputs may then list
// just `reach` more, within this room.
pub fn leave_room(room: Room, reach: Count) {
  restart_after_editing(row => { row.saved_reach = room.max_reach - reach })
}

// Restarts the server on the data as a release that kept no tallies would have left it.
pub fn upgrade() {
  restart_after_editing(row => {
    row.tally = none
    for edit strategy in row.strategies { strategy.tally = none }
  })
}

fn restart_after_editing(change: fn(edit Campaign)) {
  kill()
  with saved_state.Store = database.open() {
    database.change(rules.no_caller(), (state, _) => {
      edit rows = state.campaigns.campaigns
      for key in rows.all().keys() { _ = rows.update(key, row => change(edit row)) }
    })
  }

  start([])
}
