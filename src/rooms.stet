// The hotel's rooms, which instructors list.
import calls
import fields
import unicode
import server/backend { Staff, Tx }
import ./room_numbers
import ./state { Room, State }

pub type Floor = state.Floor

pub data ListedRoom { key id: Text, number: Text, floor: Int, preparations: Int, has_repairs: Bool }

pub ListedRoom is fields.Fields

export query list(_: Staff, db: State) -> List<ListedRoom> {
  db.rooms.all().map(row => {
    room = row.value()
    ListedRoom {
      id: row.key(),
      number: room.number,
      floor: room.floor,
      preparations: db.jobs.count_by(it => it.room, row.key()),
      has_repairs: has_repairs(db, row.key()),
    }
  })
}

// Those that have been closed count too.
fn has_repairs(db: State, id: Str) -> Bool { db.repairs.count_by(it => it.room, id) > 0 }

export mutation add(_: Staff, edit db: State, edit tx: Tx, numbers: Text, floor: Floor) {
  for number in room_numbers.parse(numbers) {
    invariant every id: Text {
      (old db).rooms.row(id) is none or identical(db.rooms.row(id), (old db).rooms.row(id))
    }

    if db.rooms.find(it => it.number, unicode.name_key(number)) is not none {
      fail calls.invalid("There can't be two rooms called {number}.", field: "numbers")
    }

    db.rooms.insert(tx.new_id(), Room { number, floor, since: tx.now })
  }
}

export mutation remove(_: Staff, edit db: State, id: Text) {
  if db.jobs.count_by(it => it.room, id) > 0 {
    fail calls.invalid("Students have worked in that room, so take it out of service instead.")
  }

  if has_repairs(db, id) {
    fail calls.invalid(
      "A repair has been reported in that room, so take it out of service instead."
    )
  }

  db.rooms.remove(id)
}
