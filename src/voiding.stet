// Marking a mistaken entry.
import error
import json { Json }
import server/saved_state { Tx }
import ./state { Remark, Void }

pub data VoidRequest is Json { reason: Remark }

pub fn mark_void(edit mark: Void?, request: VoidRequest, tx: Tx) {
  if mark is not none {
    fail error.conflict("that entry has been voided", code: "already_void")
  }

  mark = Void { reason: request.reason, by: tx.user_id, at: tx.now }
}
