// When a change has to queue a hold's notice. The notices themselves are jobs, in notices.stet.
part of state

inline fn guard_mail(before: State, after: State, edit tx: Tx) {
  tx.guard_rule(
    "a hold only becomes ready, or gets a new edition, with a notice for its patron",
    ready_is_told(before, after, tx),
  )
  tx.guard_rule(
    "each ready hold is mailed afresh to a new address",
    new_address_is_told(before, after),
  )
}

inline fn ready_is_told(before: State, after: State, tx: Tx) -> Bool {
  after.holds.all_changes(before.holds, (_, earlier, later) => {
    hold = later else return true
    was_told = earlier is some(was) and was.is_ready and was.edition == hold.edition
    not hold.is_ready or was_told or notices.is_any_waiting_for(tx, hold.patron)
  })
}

inline fn new_address_is_told(before: State, after: State) -> Bool {
  after.patrons.all_changes(before.patrons, (id, earlier, later) => {
    if earlier?.email == later?.email { return true }
    before.holds.all_with_key(it => it.ready_for, id).to_list().all(((key, was)) => {
      after.holds.get(key) is not some(hold) or (hold.edition > was.edition and not hold.is_mailed)
    })
  })
}
