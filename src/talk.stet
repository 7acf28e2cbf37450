// Signs a connection in, and hands it to the code for its role.
import net
import tasks
import server/auth_throttle
import server/config
import server/listener
import ./clients
import ./officers
import ./policy { Policy, Role }
import ./wire
import ./workers

pub const options: listener.Options = listener.Options {
  idle_timeout: 5m,
  request_read_timeout: 30s,
  shutdown_timeout: 4s,
  files_per_connection: 0,
  memory_per_connection: 1 << 20,
  limits: tasks.Limits { cpu: :per_slice(10s), memory: 128 << 20 },
}

pub fn handle_connection(
  edit connection: listener.Connection,
  policy: Policy,
  tokens: config.Tokens,
  timeout: Duration,
) {
  // **Roles.** A connection is served in the role that the policy gives to its token's owner.
  claim before officers.serve(_) { has_signed_in_as(:officer, policy) }
  claim before clients.serve(_, _, _) { has_signed_in_as(:client, policy) }
  claim before workers.serve(_, name, service, _) {
    policy.callers.get(name) == :worker(service)
      and last auth_throttle.verify_token_text returned :valid(owner)
      and owner == name
  }

  :hello(hello) = wire.receive<wire.Greeting>(edit connection) else return
  name = match auth_throttle.verify_token_text(connection.socket, hello.token, tokens) {
    :valid(owner) => owner
    :invalid => return wire.send(edit connection, wire.refusal(:bad_token))
    :try_later => return wire.send(edit connection, wire.refusal(:unavailable))
  }

  role = policy.callers.get(name) else panic("policy.load found a role for each token's owner")
  wire.send(edit connection, :welcome)
  match role {
    :officer => officers.serve(edit connection)
    :client => clients.serve(edit connection, policy, timeout)
    :worker(service) => workers.serve(edit connection, name, service, timeout)
  }
}

spec fn has_signed_in_as(role: Role, policy: Policy) -> Bool {
  last auth_throttle.verify_token_text returned :valid(owner) and policy.callers.get(owner) == role
}

// The listener calls this whenever a connection ends, unless handle_connection returned normally.
pub fn send_goodbye(socket: net.Conn, reason: listener.EndReason) {
  match reason {
    :full | :draining => _ = Net.write(socket, wire.line_of(wire.refusal(:unavailable)))
    :too_long => _ = Net.write(socket, wire.line_of(wire.refusal(:too_long)))
    :idle | :stopped(_) | :closed | :aborted => {}
  }
}
