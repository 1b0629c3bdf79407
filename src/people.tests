import server/saved_state

// An earlier release kept the invitations of a manager who left.
test "coming back as a manager ends a code that was saved from before" {
  var state = State {}, tx = saved_state.fake_tx("mia", Moment.epoch(), rank(:manager))
  max = members.add_account(edit tx, "max", members.no_password(), database).to_member().id
  state.inviters.put("ann", max)
  state.inviters.put("bo", "mia")
  change_account(edit state, edit tx, max, Changes { role: :manager, disabled: none })
  expect access.is_manager(tx.members, max) and state.inviters.all().keys() == ["bo"]
}
