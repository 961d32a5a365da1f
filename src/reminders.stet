// The mail that members get three days before an evening.
import server/backend { Tx }
import ./access
import ./roles { Role }
import ./state { OptOut, State }

export mutation set_wanted(edit db: State, edit tx: Tx, is_wanted: Bool) {
  claim succeeds == (tx.role >= Role.member.rank())
  claim if succeeds { (db.opt_outs.row(tx.user_id) is none) == is_wanted }

  member = access.acting_member(tx)
  if is_wanted { db.opt_outs.remove(member.id) } else { db.opt_outs.put(member.id, OptOut {}) }
}
