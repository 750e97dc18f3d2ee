// Who may do what. Everyone in the staff file may read everything.
import error
import server/saved_state { Tx }

type Role = operator | mechanic | supervisor

// The staff file gives each role as a number.
table role_numbered(number: Int) -> Role? {
  1    => :operator
  2    => :mechanic
  3    => :supervisor
  else => none
}

pub type Action =
  | register
  | set_intervals
  | set_requirements
  | retire
  | move
  | inspect
  | lock_out
  | log_cycles
  | void_cycles

// Roles aren't ranks: a supervisor can't do a mechanic's or an operator's job.
table role_for(action: Action) -> Role {
  :register or :set_intervals or :void_cycles => :supervisor
  :set_requirements or :retire                => :supervisor
  :move or :inspect or :lock_out              => :mechanic
  :log_cycles                                 => :operator
}

pub fn may(tx: Tx, action: Action) -> Bool { role_numbered(tx.role) == role_for(action) }

pub fn permit(tx: Tx, action: Action) {
  if not may(tx, action) {
    fail error.forbidden("that takes the role of {role_for(action)}", code: "wrong_role")
  }
}
