// The lemmas that cluster.stet cites as its nodes take their steps.
part of history

pub proof fn request_begins(past: History, servers: Servers, request: Request) {
  require past.explains(servers), not past.wishes.has(request.id)
  claim past.may_become(past.with_request(request), servers)
}

pub proof fn primary_step(past: History, before: Servers, body: ToPrimary, next: Primary) {
  require past.explains(before), past.admits(:to_primary(body))
  require before.primary.may_become(next, body), before.primary.may_log(next.ledger.log, body)
  claim past.may_become(past.with_log_of(next), before.with_primary(next))

  prove past.allows(next.ledger.log)
}

pub proof fn primary_sends(past: History, servers: Servers) {
  require past.explains(servers)
  claim every sent: Message {
    if servers.primary.may_send(sent) { past.admits(sent) }
  }
}
