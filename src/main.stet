// The ringlog command. It reads the command line, calls the store and prints the answer.
import cli
import io
import system
import ./headers { Capacity }
import ./ring { Ring }
import ./store

// Logs an interlocking's signal and points changes in a circular file of fixed size.
type Command =
  | create(file: cli.File, CreateOptions)  // make an empty ring file
  | status(file: cli.File)                 // show what the ring holds, and its pins

data CreateOptions {
  events: Capacity,  // how many events it holds, at 512 bytes each
}

Command is cli.Cli
CreateOptions is cli.Cli { events as "--events COUNT" }

const exit_failed: u8 = 2
const exit_damaged: u8 = 3

fn run(command: Command) {
  match command {
    :create(file, options) => store.create(file.path(), options.events)
    :status(file) => print_status(store.inspect(file.path()))
  }
}

fn print_status(state: Ring) {
  Console.print("capacity {state.slots.size - 1}")
  Console.print("events {state.numbers().size}")
  Console.print("next {state.position.newest + 1}")
}

fn report(exit_code: u8, message: Str) -> u8 {
  io.report(exit_code, "ringlog: {system.unquoted_line(message)}")
}

fn main() -> u8 {
  command = cli.read<Command>("ringlog") catch e { return cli.report(e) }
  run(command) catch e {
    return match e {
      io.Error(error) => report(exit_failed, error.unquoted())
      store.Unusable(reason) => report(exit_damaged, "the file can't be used: {reason}")
    }
  }

  0
}
