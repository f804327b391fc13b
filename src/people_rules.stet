// The part of `State.rules` that's about people's names, employers and invitations.
part of state

fn guard_people(before: State, after: State, edit tx: Tx) {
  State { names, employers, inviters, .. } = after
  is_agent = is_by_agent(tx)

  only_own_name = names.all_changes(before.names, (member_id, _, _) => member_id == tx.user_id)
  tx.guard_rule("only an agent can set someone else's name", only_own_name or is_agent)

  kept_employers = tx.keeps_rule(
    "only an agent can say which importer someone works for",
    is_agent or employers.all_changes(before.employers, (_, _, _) => false),
  )
  proved require kept_employers

  only_own_invitations = inviters.all_changes(before.inviters, (_, _, sender_id) => {
    is_agent and (sender_id is none or sender_id == tx.user_id)
  })

  kept_inviters =
    tx.keeps_rule("an invitation is recorded under the agent who sent it", only_own_invitations)
  proved require kept_inviters
}
