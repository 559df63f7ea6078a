// The stored data, and the rules that every change to it has to pass.
import server/saved_state { Tx }
import server/store
import ./name { Name }
import ./tree { Connection }

pub data Link { parent: Name? }

// How long a device keeps a file after its period ends, in seconds. The most is ten years.
pub type Retention = Int where 1 <= it <= 315_360_000

pub data Device {
  // This is none once the device has left the network. Its row stays, in case it comes back.
  connection: Name?,
  retention: Retention,
}

pub fn Device.is_retired(self) -> Bool { @connection is none }

pub type State {
  pub connections: store.Table<Text, Link> = store.Table(),
  pub devices: store.Table<Text, Device> = store.Table(),
}

pub State is store.Tables

pub const database = saved_state.Database<State>.new()

pub fn State.list_connections(self) -> List<Connection> {
  @connections.all().map(row => Connection { id: row.key(), parent: row.value().parent })
}

pub State is saved_state.Stored {
  fn rules(before: State, after: State, edit tx: Tx) {
    // A new table won't compile until it's listed here.
    State { connections: _, devices } = after

    none_removed = devices.all_changes(before.devices, (_, _, device) => device is not none)
    tx.guard_rule("a device is retired, and never removed", none_removed)
  }
}
