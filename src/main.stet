// relay --listen HOST:PORT --policy FILE [--data DIR] [--timeout 60s]
//
// Passes a retailer's requests to outside workers, with stand-ins for the customers' details.
// The callers' tokens are in TOKENS.
import cli
import net
import system
import tasks
import server/config
import server/listener
import server/saved_state
import server/saved_state_disk
import ./board { Jobs }
import ./clients
import ./officers
import ./policy
import ./state { database, State }
import ./talk
import ./workers

// Only clients post jobs, only workers take them and only officers read the list.
claim never uses Jobs.post except [clients.serve]
claim never uses Jobs.take_next except [workers.serve]
claim never uses State.disclosures_from except [officers.serve]

// The only way into a role is to sign in.
claim never uses clients.serve except [talk.handle_connection]
claim never uses workers.serve except [talk.handle_connection]
claim never uses officers.serve except [talk.handle_connection]

data Options is cli.Cli {
  listen: net.Address,      // where clients, workers and officers connect
  policy: cli.File,         // the officers' policy, in JSON
  data: cli.File?,          // the folder for the relay's records (data by default)
  timeout: Duration = 60s,  // how long a request waits for its answer
}

// The exit code is 2 for a bad setting, 3 if the data is in use, 4 if it's damaged, and 1 for any
// other failure.
fn main() {
  system.private_file_modes()  // so that this machine's other users can't read what it saves
  options = cli.read<Options>("relay")
  tokens = config.tokens_from_env("TOKENS")
  rules = policy.load(options.policy.path(), tokens.names())
  data: Path = options.data?.path() else "data"
  with saved_state.Store = saved_state_disk.open_in(database, data), Jobs = board.new() {
    database.upkeep().run(() => serve(options, rules, tokens))
  }
}

fn serve(options: Options, rules: policy.Policy, tokens: config.Tokens) {
  address = options.listen
  has_listened = listener.serve(
    address.host,
    address.port,
    talk.options,
    port => Console.line("listening on {address.line_with_port(port)}"),
    connection => talk.handle_connection(edit connection, rules, tokens, options.timeout),
    talk.send_goodbye,
  )
  if not has_listened { tasks.quit(1) }
}
