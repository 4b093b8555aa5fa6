// A class for the scripts, with Ann as instructor and a pilot for each aircraft of a full fleet.
import json { Json }
import ./driver { Session }

const fleet_size = 80

pub data Assignment is Json { number: Int, aircraft: Text, fire: Text, takes_off: Text }
data Board is Json { assignments: List<Assignment> }

// Leaves the session acting as Ann, as `claim_all` does too.
pub fn sign_up_class(edit session: Session) {
  session.sign_up("ann")
  for i in 0..fleet_size { session.sign_up("pilot-n{i}") }
  session.act_as("ann")
}

pub fn read_board(reply: Str) -> List<Assignment> { json.decode<Board>(reply).assignments }

// Enrolls the class, and has each offer claimed by its aircraft's pilot.
pub fn claim_all(edit session: Session, id: Str, offers: [Assignment]) {
  for i in 0..fleet_size {
    _ = session.call("PUT", "/exercises/{id}/trainees/pilot-n{i}")
  }

  for offer in offers {
    session.act_as("pilot-{offer.aircraft}")
    _ = session.call("PUT", "/exercises/{id}/assignments/{offer.number}/claim")
  }

  session.act_as("ann")
}
